# Twist the Grass Cable

This is a puzzle in one web page. Villagers are making a bridge cable from grass cords that have
thick and thin stretches. You cross a few cords until every section of the cable is strong enough,
and then send a procession over the gorge. There are twelve bridges, and then wild gorges that you
can share by their addresses. You can play by mouse, touch or keyboard.

## Win your first bridge

You need Stet, and Node 22.15 or later. Run this in the project's folder:

    stet run --watch

1. Open <http://127.0.0.1:8080/?bridge=1>. Both cords are thin in section 3, so the page says
   "1 section is too weak."
2. Press the **+** between sections 1 and 2. The red cord goes over the gold one, and its thin patch
   slides along. The page says "Every section holds, and every cord reaches."
3. Press **Send the procession**. After the walk, the page says "Everyone is across, on 1 crossing!
   Nobody could use fewer. The tassel is yours."

The cords lie side by side in *lanes*. A *joint* is where two sections meet, and each **+** on it is
a *knot*. Press a knot to cross two cords, again to put the other on top, and a third time to
uncross them. Each crossing has a *tag* that removes it, and there's undo. Point at a section to see
its strength written out as a *sum*.

A cable that carries the procession earns a *medal*, which is *gold* if it has the fewest crossings.
Hints come in three *degrees*: how many changes it takes, where the next one is, and the move
itself. A *tassel* is the prize for winning gold without the second or third. The browser keeps a
*record* of your crossings, medals and tassels.

## What's proved and what's only tested

The rules for the cable, the puzzles, hints, medals and tassels are mostly proved, for every bridge
and every set of crossings. Each rule below says whether it's proved or only tested. No proof covers
these three things:

- **The screen.** That the page gives the rules the right values, and draws their answers, is only
  tested. It's played at random beside a plain model, in one tab and in two.
- **The storage.** The proofs are about records. That one reaches the browser's storage and other
  tabs is only tested, partly by playing several tabs at random with the storage full.
- **Finishing.** A proof says that an answer is right, and not that one always comes. The generator
  of gorges did finish for all 299,997 addresses, when they were run once by hand.

To check that the claims describe the intended game, tests compare the strengths and the solver with
the model on small bridges. The model also passes an answer to each of the twelve bridges and to 36
gorges, and finds no shorter one on the twelve.

Three things are checked as the page runs. A cable is only used with the bridge that it was made
for. A mark that's drawn has a crossing to go beside. Every crossing, cord, lane and section that
the page sets or asks about is on the bridge.

The scenery, the look of the animations and the help's wording have no tests. Stet's pages are
experimental, and this one has only been tried in Chromium, and never with a screen reader.
High-contrast themes and very large text aren't catered for.

## The rules

SPEC.md is the brief, and the rest was chosen here. **A rule in bold must always hold.**

### The cable

These are proved:

- Each cord keeps its exact sequence of strengths, and each lane always has just one cord.
- A crossing swaps two neighboring cords for the rest of the span, and changes nothing on its near
  side. It uses one extra unit of the upper cord, whose later patches slide toward the near bank.
  That unit bears nothing, so a thin patch can be hidden in it.
- A section's strength is the sum of its cords' strengths, with the two outer lanes counted twice.
  No single cord has a load of its own. The figures for each cord's strength and spare length follow
  the same rules.
- A cable passes just when every cord reaches the far side and every section meets its load. A
  section in which a cord has run out is weak, however strong the others are.
- A joint has room for one crossing. Setting it changes no other, and is refused only if it would go
  over the bridge's allowance. No cable is ever over that, even one that's read from storage.
- Each bridge and gorge can be built with the number of crossings that it calls the fewest, and
  nobody could use fewer. The solver finds every cable that passes within its limit, and no other.
- The allowance is one more than the fewest. For a gorge, that's checked each time that one is made.

That a gorge's address always gives the same cords, loads and allowance is only tested, on 51 of
each grade.

### The walk and the sum

It's proved that a finished walk counts as across just when its cable passes, and otherwise flags
the first weak section. Any change to the cable calls the procession back. The llama stays short of
the weak section while the walk's progress is between none and all of it.

These are only tested:

- The walk's progress stays within those bounds.
- With reduced motion, the cords and gauges jump into place, and the walk is over as it begins. A
  script checks that it turns off every animation in the style sheets.
- The sum is for the first weak section, unless pointing, tapping or the arrows choose another. A
  walk that stops takes it back to that section, until the next choice.
- The arrows choose the section beyond the knot that they come to. Going back from the first knot
  chooses the first section.

### Hints and their marks

These are proved:

- Hints aim at any cable that passes, or at gold once the bridge has a medal. There's one to give
  just when no walk is under way and the cable doesn't meet the aim.
- **A hint is true of the cable as it is now.** All that it says comes from one goal, and no cable
  that meets the aim differs at fewer joints.
- **Each move that's followed leaves exactly one change fewer and is never refused, and the last
  meets the aim.**
- Each ask on an unchanged cable goes one degree further, up to the third, with the same counts and
  move. The first degree also says how many crossings can stay.
- A hint gives each crossing a *mark*. That's a tick if the goal has the same crossing, and
  otherwise says that it must change. An empty joint has none.
- **Marks agree with their hint. As many crossings are ticked as can stay, every other one is marked
  as having to change, and the next change is never at a tick.**
- Marks are shown just while their hint is up, with one exception. While the tassel is still to be
  earned, a first degree shows them only if they're all ticks, since they would give a place away.

These are only tested:

- A tie for the goal goes to fewer crossings, and then to the first that the solver finds. Removals
  come first, and otherwise the changes go from the near bank.
- A hint for gold says so. The second degree lights all its joint's knots, and the third stays up.
- Hint and its key are off when there's no hint to give. A double click or a held key goes one
  degree only.
- A change, a refused crossing or a walk takes a hint down, and so does a medal from another tab
  that changes the aim. The next ask is then a first degree.
- A move that takes two presses is worked out again after the first, still at the third degree. So
  it may go to another knot, or go away because the cable now meets the aim.
- A mark is a tick in a green square, or an exclamation mark in an orange triangle. It's beside its
  crossing and on the corner of its tag, whose names end in "can stay" or "must change".
- Marks are worked out again when their hint is, and aren't saved. Those that were held back appear
  as soon as the tassel is earned or given up, even in another tab.
- **A mark never changes the cable, hides a number or gets in the way of a press.**

### Medals and tassels

These are proved:

- Sending a cable earns that bridge a medal just when it passes, and gold just when it also has the
  fewest crossings. Nothing else earns one, and hints never affect it.
- **Sending a gold cable earns the tassel, unless a second or third degree has given it up first.
  Nothing else earns one.** A first degree is free. Giving a tassel up is for good in this browser,
  except after a failed save, as described below.
- **No medal or tassel is ever lost by playing,** and a worse pass takes nothing away.

These are only tested:

- A pass and its tassel are saved as the procession sets out, and a hint is recorded before it's
  shown.
- Until the tassel is earned or given up, a first degree warns that asking again gives it up.
- Every bridge shows its medal and tassel beside its title. A tassel also hangs from the bridge's
  number, and the praise for a gold cable mentions it.

### Saving, and other tabs

These are proved:

- A record reads back just as it was written, and crossings that fit their bridge come back as the
  same cable.
- A changed cable replaces the bridge's saved crossings, unless the player hasn't seen those.
- When unsaved work is joined with the saved record, the better medal stands. A tassel that either
  has earned stays earned, and otherwise one that either gave up stays given up. Crossings that have
  changed in the saved record stand, and this tab's are kept on every other bridge.
- A late save is never judged to have lasted if the stored record lacks one of its medals or
  tassels.

These are only tested:

- Unless its address names one, the page opens at the first unbuilt bridge, or else at the last.
- Tabs that have one bridge open show the same cable, and a change from another tab clears this
  one's undo. If a tab missed a change to the cable, its next change only brings it up to date. So
  does its next ask, at no cost, if it missed a change to the cable or the aim.
- What's saved is believed, without the cable that won it, even if it was written by hand. A record
  from before there were tassels has none, and counts as having had no hints.
- A saved entry that can't be read is dropped by itself, be it crossings, a medal, a tassel or the
  loss of one. A table that names a bridge twice is dropped whole. If the text isn't a JSON object
  at all, the journey starts afresh.
- When a save fails, as it does with the storage full, a notice says so and play goes on. Once it's
  dismissed, it only comes back if another tab saves while this one still can't.
- **Once there's room, no medal, tassel or loss of a tassel in an open tab goes unsaved, and saving
  it takes nothing that another tab won.** The tab joins and saves them and its crossings within
  five seconds, with no press, so long as the browser lets it run.

Saving has these limits:

- A crash may lose the last minute of saves.
- A browser has no lock on its storage, so of two saves within a few milliseconds, one can be lost.
  A late save that's overwritten like that is made again.
- What's unsaved when a tab is reloaded or closed is forgotten, and no other tab knows of it until
  it's saved. Until then, a tassel that was given up can still be earned in another tab.

### The page

These are only tested. The first two are tried in seventeen windows, from a small phone's to a
desktop's, by touch and by mouse.

- **The knots stay where they are, and big enough to press, whatever is done to the cable or said
  around it, and however the page is scrolled.** Sending does scroll the gorge into view.
- **Each button and message, hints included, can be read in full, and a press on a button reaches
  that button.** Only the notice of a failed save may cover them, until it's dismissed.
- **In a 1366×640 window, bridge 12's numbers are at least 11 pixels, with no scrolling and the
  procession in view.**
- Up to 440 pixels wide, the main button says just "Send", "Skip", "Next" or "New gorge". A screen
  reader still gets its whole name.

## The code

    stet prove              # proves the claims
    stet test --scripts     # runs the tests, some of which need Chromium, and the scripts in test/
    stet release            # writes the site to site/dist

The code is in site/src, where a .css file styles the .stet file of the same name. All that depends
on the window's size is in site/arrangements.css, which lists the page's arrangements.

| Part | Its .stet files | Its .tests files |
|-|-|-|
| The cable's rules | route, bridge, survey, cable | route, survey, cable |
| The puzzles | levels, gorges, solver, proofs/solver | levels, gorges, solver |
| One go at a bridge | attempt, trial, sum | attempt, hints, undo, sum |
| The record | record, saved, backlog | record, medals, tassels, saved, tabs, backlog |
| The workbench | bench, cords, knots, marks, panels | bench, cords, knots, marks, panels, steadiness |
| The gorge | scene, scenery, span, procession, figures | scene, procession |
| The frame | app, masthead, honors, wilds, help, commands | app, arrangements, wilds, help |
| Shapes, words and motion | layout, rope, terrain, words, motion | rope, motion |

Late saving is tested in backlog.tests, the message and buttons in panels.tests, and the knots'
staying put in steadiness.tests. Page tests share the helpers in site/src/helpers. The spec
functions, and the plain models in model.tests and attempt.tests, look like the code that they
check. Keep them apart from it, or one slip would change both.

The page uses Stet's look, icons, dialog, menus, tooltips, shortcuts, list_keys and undo. It leaves
out data_table, since the gauges are part of the cable's drawing, and have to line up with its
sections.
