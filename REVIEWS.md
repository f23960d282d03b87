# Reviews

## 2027-01-09, at 55a828e

Three bugs, each seen in the built page in Chromium. None is in the cable's rules, the hints or the
marks.

### Tried

- 5,280 random presses, asks, undos, walks and reloads on the twelve bridges and twelve wild gorges,
  beside a separate model and solver. Every strength, verdict, hint, mark, best and tassel agreed.
- Held keys, double clicks and taps, shortcuts under the menu and the help, Back, odd addresses and
  damaged records.
- A storage that's really full, with one tab and with two.
- Ten windows with a touch screen, from 320 to 1366 pixels wide.
- 150 fearsome gorges for speed. The slowest opened in 0.15 s, and gave a hint in 0.1 s.

### Bugs

**1. After one failed save, a save in another tab stops this tab from saving, and its medals are
lost.**

- Input: with the storage full, open bridge 4 and remove the crossing after section 2. Dismiss the
  notice that it couldn't be saved, and make room. In a second tab, press a + on bridge 1, and close
  that tab. In the first, send the procession. Then go to bridge 3, put gold over red after
  section 3, send that too, and reload.
- Right: both bridges have gold and a tassel. They were won while there was room, and README.md says
  that no medal or tassel is ever lost by playing. Without the second tab, bridge 4's are kept.
- Seen: the page shows both golds and says "The tassel is yours", with no new notice. Neither is
  saved, and after the reload both bridges are unbuilt and their crossings are gone. If the notice
  isn't dismissed it stays up, and the same work is lost.

**2. On a narrow touch screen, Send spills over Hint, and takes its taps.**

- Input: open bridge 1 at 320×568 with a touch screen (`add_touch_screen` in a test), and tap the
  middle of Hint.
- Right: a first hint. README.md says that it can be played on a phone, and this is one of its
  thirteen windows.
- Seen: "The procession sets out…". Send's footprints are drawn on top of the light bulb, its label
  is cut off at "Send the process", and the page is 340 pixels wide. At 344 and 360 the middle of
  Hint works, but the footprints still lie over its right edge, and the label runs out of its button.
  "Find a new gorge" spills over Hint at 320 and 344 too. All is well at 390.

**3. A tassel that's given up while the storage is full isn't saved once there's room, and can then
be earned.**

- Input: with the storage full, ask three times on bridge 4, which shows the move. Make room, and
  leave that tab open. In a second tab, remove the crossing after section 2, and send the procession.
- Right: gold with no tassel. README.md says that the loss is saved once there's room, and forgotten
  only if the tab is reloaded or closed before that.
- Seen: "The tassel is yours", and it's saved as earned. The first tab goes on showing the old cable
  and its hint, with no medal. One tab is enough: 65 s after room was made nothing had been saved,
  and after a reload the same move earned the tassel.

### For the owner to decide

- **A first hint often has no marks.** On bridge 8 with nothing saved, it says "2 of 4 crossings can
  stay" and marks none, so seeing which two costs the tassel. The ticket says that as many are ticked
  as can stay. This is README.md's open question.
- **A saved record that's cut short loses every medal, with no warning.** With
  `{"bests":{"1":1,"2":1` stored, the journey starts afresh, as README.md says. The text is copied to
  `grass-cable.unread` at the next save, but the page never mentions it.
- **A held Enter or Space on a knot keeps going round** its three states, so what's left depends on
  when it's let go. On Hint and Send, a held key counts once.

## 2027-01-09, at bca3277

A second look, where the review above didn't go. Three more bugs, all in the layout, and each seen in
the released site in Chromium. None loses a medal or gives a wrong answer. The code hasn't changed
since that review, so its three bugs are still open.

### Tried

- 120 random cables on the twelve bridges, half of them after turning to a phone's window. Every
  number on a bearing unit, and every written sum's terms, had the lane, dye and strength that a
  separate model gave.
- Bridge 12 in 198 windows from 320 to 1376 pixels wide, by mouse and by touch: as it starts, with
  five tags, after a pass, and with the longest hint. By mouse, nothing overlapped or moved.
- Making and removing crossings on phones that are scrolled to the end, and on ones held sideways.
- The focus and the shortcuts after a button is disabled or removed, after Next bridge or a wild
  gorge, and with Caps Lock on.
- A slow script, a walk in a hidden tab, and Back to a cached page that another tab has changed.
- A browser that blocks storage, one with very large text, and high contrast.

### Bugs

**4. On a phone that's scrolled to the end, removing a crossing can move the knots under the finger.**

- Input: open bridge 4 at 390×800 with a touch screen, and scroll to the end, where the tags are.
  Tap the crossing after section 5 three times, without moving the finger.
- Right: it's flipped, removed, and made again, as it is at 375×667. README.md says that the knots
  stay where they are, whatever the page says around them.
- Seen: at the second tap the tags go from two rows to one, and the whole cable jumps down 38 pixels.
  If the taps are on the knot's middle, the third misses and makes nothing. If they're 24 pixels above
  it, and still on that knot, the third makes a crossing after section **4**. It jumps at 412×915
  too, and on bridge 7 at all three sizes, when the second of two crossings is removed.

**5. On a touch screen 641 to 650 pixels wide, "Find a new gorge" is under the cable, and a tap on it
can spoil the winning cable.**

- Input: open bridge 12 at 641×360 with a touch screen. Put blue over gold after section 1, green
  over gold after 3, gold over white after 5, white over gold after 6 and green over gold after 10.
  Send it, and after the walk tap "Find a new gorge".
- Right: a fearsome gorge. This is one of README.md's thirteen windows.
- Seen: the button is on a row of its own, with the red cord drawn over its label. A tap on its middle
  doesn't press it. One a little below and left of that presses the knot after section 1, which
  changes the cable to one with "3 sections are too weak". Undo is there, and the medal is kept.
  "Next bridge" fits.

**6. On a touch screen 901 to 912 pixels wide, the top of the longest hint is cut off.**

- Input: at 901×400 with a touch screen, send the cable of bug 5, and after the walk ask once.
- Right: a hint that can be read in full, as README.md says. This is one of its thirteen windows too.
- Seen: it takes four lines. The woven band hides the top of "Hint for gold: it takes 1 change", and
  the last line runs into the cable's first section. It can still be made out.

### For the owner to decide

- **In a light high-contrast theme, the weak sections' loads can hardly be seen.** On bridge 8 with
  forced colors, the bench turns white and its drawing keeps its colors. So "needs 20" and "cord
  short" are cream on pink, and a hint's lit knots are white on white. In the top bar, gold, built and
  unbuilt bridges look alike.
- **On a phone, the notice of a failed save covers the buttons.** With storage blocked, at 390×800,
  the first change puts it over Undo, Hint, Send and part of the message. Once it's dismissed the game
  plays on, and the next change doesn't bring it back.
- **With the browser's text at 24 pixels, the top bar doesn't fit a 1366-pixel window.** The page
  scrolls sideways, and most of "How to play" is off its edge.
- **On a phone, the written sum stays on the last section that was tapped, even after a failure.** On
  bridge 12, tap section 9 and send. The llama stops at section 2, and the sum is still section 9's,
  which holds.
