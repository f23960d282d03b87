# Twist the Grass Cable

A puzzle in one web page. Villagers are making a bridge cable from cords with thick and thin
stretches. Cross a few of them until every section is strong enough, and then send the procession
over the gorge. There are twelve bridges, and then wild gorges, each made from a number in its
address, so that a friend can try the same one.

Press a **+** to cross two cords, again to put the other on top, and a third time to uncross them.
Point at a section to see how its strength adds up. Hints come by degrees, and mark the crossings
that can stay. There's undo, it can be played by keyboard or on a phone, and the browser keeps your
crossings, medals and tassels.

It's written in Stet, whose pages are experimental. It has only been tried in Chromium.
High-contrast themes and very large text aren't catered for.

    stet run --watch    # serves it at http://127.0.0.1:8080, and needs Node 22.15 or later
    stet prove          # proves the claims
    stet test           # runs the tests, some of which need Chromium
    stet release        # writes the site to site/dist

## The rules

From the brief:

- Each cord keeps its exact sequence of strengths.
- A crossing swaps two neighboring cords for the rest of the span, and uses one extra unit of the
  upper one, so its later patches slide toward the near bank.
- A cable passes only if every cord reaches the far side and every section meets its load.
- A failure marks the first weak section.

Where the brief was silent, these were chosen:

- "Outer lanes carry more" means that a section's strength is the sum of its cords' strengths, with
  the two outer lanes counted twice. No single cord has a load of its own.
- The unit that a crossing uses up bears nothing, so a thin patch can be hidden in one.
- A section in which a cord has run out is weak, however strong the other cords are.
- There's room for one crossing between two sections. Each bridge allows one crossing more than the
  fewest that will do.
- A pass counts once the procession sets out. Any change to the cable calls the procession back.
- The arrow keys write out the sum for the section beyond the knot that they come to. Going back
  from the first knot gives the first section's.
- When a walk stops at a weak section, the written sum changes to that section's. Pointing, tapping
  or the arrows can then choose another.
- A bridge's gold medal is for a pass with the fewest crossings, and a worse pass takes nothing
  away.
- A wild gorge's address always gives the same cords, loads and allowance.
- Tabs that have the same bridge open show the same cable. A change from another tab clears this
  one's undo. If this one missed that change, its next is dropped, and it shows the other's cable.
- A saved draft, best or tassel that can't be read is dropped by itself, and the others are kept.
  So is the note that a tassel was given up. If the saved text isn't a JSON object at all, the
  journey starts afresh. If it has been edited to name a bridge twice in one table, that table is
  dropped.
- On a screen up to 440 pixels wide, the main button says just "Send", "Skip", "Next" or
  "New gorge". A screen reader still gets its whole name.
- With reduced motion, the cords and gauges jump into place, and the walk is over as soon as it
  begins.

Hints:

- On a bridge with no medal, hints aim at any cable that passes. Once it has one, they aim at a pass
  with the fewest crossings, and say "for gold". Hint and its key are off during the walk, and when
  the cable meets the aim.
- The goal is the nearest cable that meets the aim, which is the one that differs at the fewest
  joints. A tie goes to the one with fewer crossings, and then to the first that the solver finds.
  Removals come first, and otherwise the changes go from the near bank.
- Each ask on an unchanged cable goes one degree further. The first says how many changes it takes,
  and how many of the player's crossings can stay. The second names the joint of the next change,
  and lights all its knots. The third gives the move, and stays up. A double click or a held key
  goes one degree only.
- A change, a refused crossing or a walk takes a hint down, and so does a medal from another tab
  that changes the aim. The next ask is then a first degree.
- A move that takes two presses is worked out again after the first, still at the third degree. So
  it may go to another knot, or go away because the cable now meets the aim.
- In a tab that missed a change to the cable or the aim, the next ask only brings it up to date, and
  costs nothing.

Marks:

- While a hint is up, each crossing is marked by that hint's goal. One that can stay just as it is
  has a tick in a green square. One that must be removed, flipped or moved to other lanes has an
  exclamation mark in an orange triangle. An empty joint has no mark, even if the goal needs a
  crossing there.
- A mark is beside its crossing on the cable, and on the corner of its tag. The names of that knot
  and tag end in "can stay" or "must change".
- A first degree has no marks if the tassel is still to be earned and some crossing must change,
  since they would show a place. Ticks alone would give it away too. They appear as soon as the
  tassel is earned or given up, even in another tab.
- Marks go when their hint does, are worked out again when it is, and aren't saved.

Tassels:

- Sending a cable with the fewest crossings earns a tassel, if no second or third degree has ever
  been shown for that bridge in this browser. Until it's earned or given up, a first degree warns
  that asking again gives it up. Either is for good, and hints never affect a medal.
- The tassel is saved as the procession sets out. It hangs from the bridge's number, and the praise
  for a gold cable mentions it. Every bridge shows its medal and tassel beside its title.
- A record from before there were tassels has none, and counts as having had no hints.
- What's saved is believed, without its cable. A crash may lose the last minute of saves.

When a save fails, as it does with the storage full:

- A notice says so, and play and hints go on. Once it's dismissed, trying again doesn't bring it
  back, unless another tab has saved meanwhile and this one still can't.
- An open tab saves its crossings, medals, tassels and lost tassels within five seconds of there
  being room, with no press, so long as the browser lets it run. They're joined with whatever other
  tabs have saved.
- The better medal stands, and a tassel that either has earned stays earned, even if the other gave
  it up. If both changed one bridge's crossings, the saved ones stand, and both tabs show them.
- A browser has no lock on its storage, so of two saves within a few milliseconds, one can be lost.
  A late save that's overwritten like that is made again.
- What's unsaved when a tab is reloaded or closed is forgotten, and no other tab knows of it until
  it's saved. So until then, a tassel that was given up can still be earned in another tab.

These must always hold:

- A hint on the screen is true of the cable on the bench. Each move that's followed leaves exactly
  one change fewer and is never refused, and the last meets the aim.
- Marks agree with their hint. Whenever they're shown, as many crossings are ticked as can stay,
  every other one is marked as having to change, and the next change is never at a ticked one.
- A mark never changes the cable, hides a number or gets in the way of a press.
- Nobody earns a tassel after being shown a place or a move on that bridge, and nobody else who wins
  its gold is denied one. The one exception is a loss that couldn't be saved, as above.
- No medal or tassel is ever lost by playing.
- Once there's room, no medal, tassel or loss of a tassel in an open tab goes unsaved, and saving it
  takes nothing that another tab won.
- Nothing that's done to the cable moves its knots, however the page is scrolled. Sending the
  procession does scroll the gorge into view.
- In every window that's tried, by touch as by mouse, each button and message can be read in full,
  and a press on a button reaches that button. Only the notice of a failed save may cover them,
  until it's dismissed.
- No hint moves the knots, and each can be read in full on a phone. In a 1366×640 window, bridge
  12's numbers are at least 11 pixels, with no scrolling and the procession in view.

## What's proved

These rules hold for every bridge and every set of crossings. Three things are left out of them all:

- **The screen.** That the page gives the rules the right values, and draws their answers, is only
  tested.
- **Saving.** The proofs are about the record that one tab holds, and how it's joined with another.
  That it reaches the browser's storage and other tabs is only tested. What's in storage is
  believed, even if someone wrote it by hand.
- **Finishing.** A proof says that an answer is right, and not that one always comes.

The cable (route.stet, survey.stet, cable.stet):

- Each cord follows its crossings from lane to lane, and every lane always has just one cord.
- A cord keeps its sequence of strengths. It uses one unit for each section, and one more each time
  that it goes over. A crossing changes nothing on its near side.
- A section's strength is the sum of its cords' strengths, with the outer lanes counted twice. The
  figures for each cord's strength and spare length follow the same rules.
- A cable passes exactly when every cord reaches and every section meets its load. Otherwise the
  first weak section is named.
- A cable never has more crossings than its bridge allows, even one that's read from storage.
- Setting a crossing changes only that joint, and is refused only if it would go over the allowance.

The walk (trial.stet, terrain.stet):

- A finished walk counts as across just when its cable passes, and otherwise marks the first weak
  section. A changed cable starts with the procession waiting.
- On a cable that fails, the llama stays short of that section. That's so while the walk's progress
  is between none and all of it, which is only tested.

The puzzles (solver.stet, levels.stet):

- Each bridge and wild gorge can be built with the number of crossings that it calls the fewest, and
  nobody could use fewer. The solver finds every cable that passes within its limit, and no other.
- Each allows just one crossing more than its fewest. For a gorge, that's checked each time that one
  is made.

Hints and marks (trial.stet, solver.stet, record.stet):

- Hints aim at gold just when the bridge has a medal. That a hint goes when another tab changes the
  aim is only tested.
- There's a hint to give just when no walk is under way and the cable doesn't meet the aim.
- A hint is true of the cable as it is now. Its counts, its marks and its move all come from one
  goal, and no cable that meets the aim is nearer. Which goal wins a tie, and which change comes
  first, are only tested.
- A hint's move is never refused. It leaves exactly one change fewer, and the last meets the aim.
- A first ask gives the first degree. Each later one keeps the same counts and move, and goes one
  degree further, up to the third.
- A crossing is ticked just when the goal has it too, so as many are ticked as the hint says can
  stay. Every other crossing must change, no empty joint has a mark, and the next change is never at
  a tick.
- Crossings are marked just when a hint is up, with one exception. While the tassel is still to be
  earned, a first degree has marks only if they're all ticks.

Medals, tassels and saved crossings (record.stet):

- Sending a cable earns a medal just when it passes, and gold just when it also has the fewest
  crossings. Nothing else earns one, and it changes no other bridge.
- Sending a gold cable earns the tassel, unless that has been given up. Nothing else earns one.
- A second or third degree gives up a tassel that isn't yet earned, and a first degree is free. That
  the page records each hint before it shows it is only tested.
- No change to the record takes away a medal or a tassel, or makes a medal worse. None gives back a
  tassel that was given up, unless it's joined with a record in which that tassel was earned.
- Joining a record with the saved one gives each bridge the better medal, and a tassel that either
  has earned. Otherwise a tassel that either gave up stays given up. Crossings that have changed in
  the saved one stand, and all others stay as they were.
- A changed cable replaces the bridge's saved crossings, unless the record has others that the
  player hasn't seen. Then those are kept.
- A record reads back just as it was written, and saved crossings that fit their bridge come back as
  the same cable. Reading a damaged record is only tested.

## What's checked as it runs

- A trial is noted, a draft is kept and an aim is judged only under the bridge that its cable was
  made for.
- A mark that's drawn on the cable has a crossing to go beside.
- A crossing that the page sets, and a cord, lane or section that it asks about, is on the bridge.

## What's only tested

- How the page joins up the proved parts. It's played beside a plain model (model.tests) through
  presses, undo, hints, walks and reloads, and its gauges, flag, bunting, hints, marks, medals and
  tassels are compared at each step (attempt.tests).
- That the claims describe the intended game. The survey and the solver are compared with the model
  on small bridges. On each of the twelve it passes an answer and fails every shorter plan, and it
  passes an answer to each of 36 wild gorges.
- That a gorge's address keeps its meaning. One of each grade is pinned in full, in the page too,
  and fifty more of each by a fingerprint. Nothing proves that the generator ends, but it did for
  all 299,997 addresses when they were run once by hand.
- Reading a record that's partly damaged, and which bridge the page opens at. Two tabs are played in
  turn on one bridge, beside the model.
- That work is saved within five seconds of there being room. Two tabs are played at random with the
  storage full, and a third may save before they do (saved.tests). One test overwrites a late save
  as soon as it's made.
- All that the page draws and says, such as the cords, the gauges, the written sum and the praise,
  and its buttons and keys. The glide and the walk are tested with reduced motion too, and a script
  checks that it turns off every animation in the project's style sheets.
- That the knots stay where they are, and big enough to press, whatever the page says around them.
  The largest bridge is tried in seventeen windows, from a small phone's to a desktop's, with the
  longest kind of hint too. The size of its numbers is tested at 1366×640. In each window, knots,
  tags and tools are also pressed at random, by mouse and by touch, with the page scrolled.
- That each button holds its label and gets its own presses, and that the longest messages fit, in
  the same seventeen windows, by mouse and by touch.
- That marks can be seen, hide no number and move no knot or tag, in the same seventeen windows, and
  that a press goes through them. Their distance from the cords' numbers is also checked on random
  cables of all twelve bridges, once the cords have come to rest.

The scenery, how the style sheets' animations look and the help's wording have no tests. Nobody has
tried it with a screen reader.

## The code

It's all in site/src, where a .css or .tests file belongs to the .stet file of the same name.

| Part | Files |
|-|-|
| The rules | route, bridge, survey, cable, trial, record |
| The puzzles | levels, gorges, solver, and its lemmas in proofs/solver |
| Shapes and words | layout, rope, terrain, words |
| State | attempt, saved, motion |
| The workbench | bench, cords, knots, marks, panels |
| The gorge | scene, scenery, span, procession, figures |
| The frame | app, masthead, honors, wilds, help, commands |

It uses Stet's look, icons, dialog, menus, tooltips, shortcuts, list_keys and undo. It leaves out
data_table, since the gauges are part of the cable's drawing, and have to line up with its sections.
