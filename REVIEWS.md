# Reviews

## 2027-01-09, at 55a828e

Three bugs, each seen in the built page in Chromium. None is in the cable's rules, the hints or the
marks.

### Tried

- 5,280 random presses, asks, undos, walks and reloads on the twelve bridges and twelve wild gorges,
  beside a separate model and solver. Every strength, verdict, hint, mark, best and tassel agreed.
- Held keys, double clicks and taps, shortcuts under the menu and the help, Back, odd addresses and
  damaged records.
- A storage that's really full, with one tab and with two.
- Ten windows with a touch screen, from 320 to 1366 pixels wide.
- 150 fearsome gorges for speed. The slowest opened in 0.15 s, and gave a hint in 0.1 s.

### Bugs

**1. After one failed save, a save in another tab stops this tab from saving, and its medals are
lost.**

- Input: with the storage full, open bridge 4 and remove the crossing after section 2. Dismiss the
  notice that it couldn't be saved, and make room. In a second tab, press a + on bridge 1, and close
  that tab. In the first, send the procession. Then go to bridge 3, put gold over red after
  section 3, send that too, and reload.
- Right: both bridges have gold and a tassel. They were won while there was room, and README.md says
  that no medal or tassel is ever lost by playing. Without the second tab, bridge 4's are kept.
- Seen: the page shows both golds and says "The tassel is yours", with no new notice. Neither is
  saved, and after the reload both bridges are unbuilt and their crossings are gone. If the notice
  isn't dismissed it stays up, and the same work is lost.

**2. On a narrow touch screen, Send spills over Hint, and takes its taps.**

- Input: open bridge 1 at 320×568 with a touch screen (`add_touch_screen` in a test), and tap the
  middle of Hint.
- Right: a first hint. README.md says that it can be played on a phone, and this is one of its
  thirteen windows.
- Seen: "The procession sets out…". Send's footprints are drawn on top of the light bulb, its label
  is cut off at "Send the process", and the page is 340 pixels wide. At 344 and 360 the middle of
  Hint works, but the footprints still lie over its right edge, and the label runs out of its button.
  "Find a new gorge" spills over Hint at 320 and 344 too. All is well at 390.

**3. A tassel that's given up while the storage is full isn't saved once there's room, and can then
be earned.**

- Input: with the storage full, ask three times on bridge 4, which shows the move. Make room, and
  leave that tab open. In a second tab, remove the crossing after section 2, and send the procession.
- Right: gold with no tassel. README.md says that the loss is saved once there's room, and forgotten
  only if the tab is reloaded or closed before that.
- Seen: "The tassel is yours", and it's saved as earned. The first tab goes on showing the old cable
  and its hint, with no medal. One tab is enough: 65 s after room was made nothing had been saved,
  and after a reload the same move earned the tassel.

### For the owner to decide

- **A first hint often has no marks.** On bridge 8 with nothing saved, it says "2 of 4 crossings can
  stay" and marks none, so seeing which two costs the tassel. The ticket says that as many are ticked
  as can stay. This is README.md's open question.
- **A saved record that's cut short loses every medal, with no warning.** With
  `{"bests":{"1":1,"2":1` stored, the journey starts afresh, as README.md says. The text is copied to
  `grass-cable.unread` at the next save, but the page never mentions it.
- **A held Enter or Space on a knot keeps going round** its three states, so what's left depends on
  when it's let go. On Hint and Send, a held key counts once.
