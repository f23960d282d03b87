// The land round the bridge. Its colors come from the sky's class, in scenery.css.
import ./levels { Sky }

pub view Backdrop(sky: Sky) {
  <defs>
    <linearGradient id="sky" x2="0" y2="1">
      <stop offset="0.2" class="zenith"/>
      <stop offset="0.72" class="horizon"/>
    </linearGradient>
    <linearGradient id="mist" x2="0" y2="1">
      <stop offset="0" class="horizon" stop-opacity="0"/>
      <stop offset="1" class="horizon" stop-opacity="0.32"/>
    </linearGradient>
  </defs>
  <rect width="1600" height="320" fill="url(#sky)"/>
  if sky == :night {
    for star in 0..70 {
      <circle
        class="star"
        cx={star * 397 % 1600}
        cy={star * star * 31 % 170}
        r={0.7 + F64(star % 3) * 0.4}
      />
    }
  }
  <circle class="halo" cx="1330" cy="104" r="44"/>
  <circle class="sun" cx="1330" cy="104" r="24"/>
  <path
    class="peaks"
    d="M0 150L70 104L120 128L205 66L290 136L345 112L440 160L520 128L610 172L700 146L790 186L900 140L985 170L1090 122L1170 154L1240 126L1330 156L1460 70L1530 122L1600 98V320H0Z"
  />
  <path
    class="snow"
    d="M205 66L246 100L222 94L210 108L194 92L164 96ZM1460 70L1498 98L1474 95L1462 110L1446 94L1414 101Z"
  />
  <path
    class="hills"
    d="M0 176Q130 130 270 168T540 176Q660 196 790 286Q900 204 1040 182T1320 172T1600 160V320H0Z"
  />
  <path class="spurs" d="M480 208Q640 226 770 320H480ZM1120 208Q950 232 840 320H1120Z"/>
  <path class="river" d="M790 284Q812 292 792 300T740 320H872Q812 310 818 299T790 284Z"/>
  <rect y="230" width="1600" height="90" fill="url(#mist)"/>
  <g class="condor">
    <path d="M0 0Q-10 -9 -27 -5L-22 -2L-25 0L-19 1Q-9 0 -3 4L0 8L3 4Q9 0 19 1L25 0L22 -2L27 -5Q10 -9 0 0Z"/>
  </g>
}

pub view Banks() {
  <Bank/>
  <g transform="translate(1600 0) scale(-1 1)"><Bank/></g>
}

view Bank() {
  <g transform="translate(96 206)"><House/></g>
  <g transform="translate(160 206) scale(0.75)"><House/></g>
  <path class="rock" d="M0 206H524L532 228L520 246L548 270L542 290L578 320H0Z"/>
  <path
    class="ledges"
    d="M524 206L532 228L520 246L548 270L542 290L578 320H500L486 284L494 262L470 240L482 206Z"
  />
  <path class="cracks" d="M60 250l70 6l40 -8M250 278l60 -6l52 10M340 238l48 6l34 -5M110 298l56 -4"/>
  <path class="turf" d="M0 204H526L528 212Q470 220 410 213T280 215T140 213T0 216Z"/>
  for x in [24, 214, 236, 318, 402, 452] {
    <path class="tuft" d="M{x} 206l-6 -9m6 9l-2 -13m2 13l3 -12m-3 12l7 -8"/>
  }
  <path
    class="pillar"
    d="M500 206L503 166H521L524 206ZM502 193H523M502 180H522M512 166V180M508 180V193M515 193V206"
  />
}

view House() {
  <path class="wall" d="M-24 0L-22 -24H22L24 0Z"/>
  <path class="thatch" d="M-30 -22L-14 -45H14L30 -22Z"/>
  <path class="door" d="M-6 0L-4 -16H4L6 0Z"/>
}
