// How to play.
import icons { Icon }
import widgets/dialog
import widgets/shortcuts
import ./commands

var is_open = false

pub fn open() { @is_open = true }

pub view Help() {
  <button class="ghost" aria-label="How to play" on.click={open()}>
    <Icon name={icons.circle_question_mark}/>
    <span class="wide-only">"How to play"</span>
  </button>
  if @is_open {
    <dialog.Dialog class="help" aria-label="The rules" on.close={@is_open = false}>
      <h2 tabindex="-1" autofocus>"How to play"</h2>
      <Rules/>
      <details>
        <summary>"With a keyboard"</summary>
        <p>
          "Tab to the cable, and move with the arrows. Enter crosses or flips, and Delete removes."
        </p>
        <shortcuts.Sheet commands={commands.all}/>
      </details>
      <footer>
        <button class="primary" on.click={@is_open = false}>"Back to the bridge"</button>
      </footer>
    </dialog.Dialog>
  }
}

view Rules() {
  <ul>
    <li>
      <b>"Every section must meet its load. "</b>
      "Its strength is the sum of the numbers on its cords, and the two outer lanes count double."
    </li>
    <li>
      <b>"Press a + to cross two cords. "</b>
      "They swap lanes for the rest of the span. Press again to put the other on top, and a third time to uncross them. There's room for one crossing between two sections."
    </li>
    <li>
      <b>"Going over uses up one unit of the upper cord. "</b>
      "That unit bears nothing, and all the cord's later patches slide one section toward the near bank."
    </li>
    <li>
      <b>"Every cord must reach the far side. "</b>
      "The faded ends beyond the far beam are all that there is to spare."
    </li>
    <li>
      <b>"Then send the procession. "</b>
      "It stops at the first weak section. Get it across with the fewest crossings, and that bridge's number turns solid gold. The medal is beside its title too: a check in a ring for a pass, and a star for gold."
    </li>
    <li>
      <b>"Hints come in three degrees. "</b>
      "The first says how many changes it takes, and how many of your crossings can stay. Ask again to see where the next change is, and a third time for the move. They lead to the nearest cable that passes, or once the bridge has a medal, to the nearest gold. A green tick marks each crossing that can stay, and an orange triangle each that must change, though while the tassel is at stake, they wait for the second hint unless all can stay."
    </li>
    <li>
      <b>"Work out a gold for yourself, and it earns a tassel. "</b>
      "That hangs from the bridge's number and beside its title, and is yours to keep. First hints are free, but being shown a place or a move before you've earned it gives up that bridge's tassel for good, even if you start over. Hints never affect the medal."
    </li>
  </ul>
}
