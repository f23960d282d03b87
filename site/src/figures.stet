// The members of the procession. Each is drawn standing at the origin, and facing right.

pub type Figure = llama | banner | piper | weaver | drummer | child | cria

pub view Member(figure: Figure) {
  <g class={figure.name}>
    match figure {
      :llama => <Llama/>
      :cria => <g transform="scale(0.6)"><Llama/></g>
      :child => <g transform="scale(0.7)"><Villager/></g>
      :banner => {
        <path class="pole" d="M10 -12V-70"/>
        <path class="cloth" d="M10 -70Q-2 -74 -18 -68L-12 -62L-18 -55Q-2 -60 10 -56Z"/>
        <path class="stripe" d="M9 -63Q0 -66 -11 -62"/>
        <Villager/>
      }
      :piper => {
        <Villager/>
        <path class="cane" d="M5 -34H14V-28L5 -22Z"/>
      }
      :weaver => {
        <circle class="bundle" cx="-9" cy="-27" r="8"/>
        <path class="skirt" d="M-6 -20H6L13 -6H-13Z"/>
        <Villager/>
      }
      :drummer => {
        <Villager/>
        <circle class="drum" cx="11" cy="-19" r="8"/>
      }
    }
  </g>
}

view Villager() {
  <Legs x={0} length={13}/>
  <path class="poncho" d="M-4 -32H4L11 -15L0 -10L-11 -15Z"/>
  <path class="stripe" d="M-8.5 -20L0 -16L8.5 -20"/>
  <circle class="skin" cx="0.5" cy="-36" r="5"/>
  <path class="hat" d="M-9 -38.5Q0 -36.5 10 -38.5L5 -41L4 -46H-3L-4 -41Z"/>
}

view Llama() {
  <Legs x={-9} length={17}/>
  <Legs x={8} length={17}/>
  <path
    class="wool"
    d="M-14 -27Q-21 -31 -19 -23L-15 -21Q-15 -13 -7 -14H7Q15 -14 15 -24V-40L22 -41Q24 -45 18 -47L15 -48L14 -56L11.5 -49L9 -55L8 -46L6 -29Q-6 -31 -14 -27Z"
  />
  <path class="poncho" d="M-10 -30H3V-18H-10Z"/>
  <path class="stripe" d="M-9 -23H2"/>
  <circle class="tassel" cx="8" cy="-49" r="2.2"/>
  <circle class="eye" cx="15" cy="-44.5" r="1"/>
}

view Legs(x: Int, length: Int) {
  <g transform="translate({x} {-length})">
    <path class="leg" d="M-1.5 0V{length - 1}"/>
    <path class="leg other" d="M1.5 0V{length - 1}"/>
  </g>
}
