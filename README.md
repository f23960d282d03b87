# Twist the Grass Cable

A puzzle in one web page. Villagers are making a bridge cable from cords with thick and thin
stretches. Cross a few of them until every section is strong enough, and then send the procession
over the gorge. There are twelve bridges, and then wild gorges, each made from a number in its
address, so that a friend can try the same one.

Press a **+** to cross two cords, again to put the other on top, and a third time to uncross them.
Point at a section to see how its strength adds up. There are hints and undo, it can be played by
keyboard or on a phone, and the browser keeps your crossings and your best results.

It's written in Stet, whose pages are experimental. It has only been tried in Chromium.

    stet run --watch    # serves it at http://127.0.0.1:8080, and needs Node 22.15 or later
    stet prove          # proves the claims
    stet test           # runs the tests, some of which need Chromium
    stet release        # writes the site to site/dist

## Open questions

The brief says nothing about saving, so these are left for its owner.

- Should a medal need its cable? Only a best's count is saved, and it's believed. So a 0 or a -5
  that's written by hand gives a gold for good, and an old medal stays if a later version changes a
  bridge's cords. Saving the winning cable, and judging it again on each visit, would stop both, but
  the medals that are saved now have no cable to show.
- Should the record outlast a crash? A browser that's killed can lose its last minute of saves.
  Stet's `:unsent` storage would keep them, and the existing records would have to be moved there.
- Should the page list the wild gorges that someone has tried? Their crossings and bests are saved,
  but no medal is shown for one, and only its address or the browser's history leads back to it.

## The rules

From the brief:

- Each cord keeps its exact sequence of strengths.
- A crossing swaps two neighboring cords for the rest of the span, and uses one extra unit of the
  upper one, so its later patches slide toward the near bank.
- A cable passes only if every cord reaches the far side and every section meets its load.
- A failure marks the first weak section.

Where the brief was silent, these were chosen:

- "Outer lanes carry more" means that a section's strength is the sum of its cords' strengths, with
  the two outer lanes counted twice. No single cord has a load of its own.
- The unit that a crossing uses up bears nothing, so a thin patch can be hidden in one.
- A section in which a cord has run out is weak, however strong the other cords are.
- There's room for one crossing between two sections. Each bridge allows one crossing more than the
  fewest that will do.
- A pass counts once the procession sets out. Any change to the cable calls the procession back.
- A hint leads toward the nearest cable that passes, which is the one that differs at the fewest
  joints. It may not have the fewest crossings. A hint that takes two presses is worked out again
  after the first, so it may move to another knot, or go because the cable now passes.
- The arrow keys write out the sum for the section beyond the knot that they come to. Going back
  from the first knot gives the first section's.
- A bridge's gold medal is for a pass with the fewest crossings, and a worse pass takes nothing
  away.
- A wild gorge's address always gives the same cords, loads and allowance.
- Tabs that have the same bridge open show the same cable. A change from another tab clears this
  one's undo. If this one missed that change, its next is dropped, and it shows the other's cable.
- A saved draft or best that can't be read is dropped by itself, and the others are kept. If the
  saved text isn't a JSON object at all, the journey starts afresh. If it has been edited to name a
  bridge twice among the drafts or the bests, all of those are dropped.
- With reduced motion, the cords and gauges jump into place, and the walk is over as soon as it
  begins.

## What's proved

These hold for every bridge and every set of crossings, in any call that returns. No proof says what
the page draws, or which values it passes to these functions, so those are only tested.

- A cord's lane in each section is the one that its crossings lead to. Its units come in order, one
  to a section, with one more used each time that it goes over. No two cords share a lane, no lane
  is empty, no cord leaves the bridge, and a crossing changes nothing on its near side (route.stet,
  cable.stet).
- A section's strength is the sum above. A cable passes exactly when every cord reaches and every
  section meets its load, and otherwise the verdict names the first weak section (survey.stet).
- The figures that the page asks a cable for follow the same rules: its verdict, its sections, the
  cord in each lane, and each cord's strength and spare length (cable.stet).
- A cable never has more crossings than its bridge allows, even one that's read from storage.
  Setting a crossing changes only that place, never alters the cords, and is refused only if it
  would go over the allowance (cable.stet).
- Whatever a handler does, a finished walk counts as across just when its cable passes, and
  otherwise marks the first weak section. A new cable starts with the procession waiting
  (trial.stet).
- On a cable that fails, the leader's position stays short of that section and of the far bank
  (terrain.stet). That the walk's progress stays between 0 and 1, and that the sections are drawn
  where this takes them to be, are only tested.
- The solver finds every plan that passes within its limit, and no other. So each bridge can be
  built with the number of crossings that it calls the fewest, and nobody could use fewer
  (solver.stet, levels.stet).
- Each of the twelve bridges, and each wild gorge, allows just one crossing more than its fewest
  (levels.stet). For a gorge that's checked each time that one is made: the generator draws again
  until the solver agrees.
- Asking gives a hint just when the cable fails and some allowed cable passes. It's a step toward a
  nearest one, and the allowance has room for it (solver.stet). Whatever a handler does, a hint
  that's up is such a step for the cable as it is now, and that cable fails (trial.stet).
- Noting a pass leaves that bridge with the better of its old best and the cable's count, and
  changes nothing else. A failure changes nothing, and saving a draft changes no best. A trial earns
  a medal just when it passes, and gold just when it also has the fewest crossings (record.stet). A
  best that's already in storage is believed, even if someone wrote it by hand.
- A record reads back from its JSON as it was, and a saved draft that fits its bridge is the cable
  that's restored. A changed cable becomes the bridge's draft, unless the bridge has some other
  draft than the one that the player saw, and then that draft is kept (record.stet).

## What's checked as it runs

- A trial is noted, and a draft is kept, only under the bridge that its cable was made for.
- A crossing that the page sets, and a cord, lane or section that it asks about, is on the bridge.

## What's only tested

- How the page joins up the proved parts. It's played beside a plain model (model.tests) through
  presses, undo, walks and reloads, and its gauges, flag, bunting and medals are compared at each
  step (attempt.tests).
- That the claims describe the intended game. The survey and the solver are compared with the model
  on small bridges. On each of the twelve it passes an answer and fails every shorter plan, and it
  passes an answer to each of 36 wild gorges.
- That a gorge's address keeps its meaning. One of each grade is pinned in full, in the page too,
  and fifty more of each by a fingerprint. Nothing proves that the generator ends, but it did for
  all 299,997 addresses when they were run once by hand.
- Reading a record that's partly damaged, playing with the storage full, and which bridge the page
  opens at. Two tabs are played in turn on one bridge, beside the model.
- All that the page draws and says, such as the cords, the gauges, the written sum and the praise,
  and its buttons and keys. The glide and the walk are tested with reduced motion too, and a script
  checks that it turns off every animation in the project's style sheets.
- That the knots stay where they are, and big enough to press, whatever the page says around them.
  The largest bridge is tried in eleven windows, from a small phone's to a desktop's.

The scenery, how the style sheets' animations look and the help's wording have no tests. Nobody has
tried it with a screen reader.

## The code

It's all in site/src, where a .css or .tests file belongs to the .stet file of the same name.

| Part | Files |
|-|-|
| The rules | route, bridge, survey, cable, trial, record |
| The puzzles | levels, gorges, solver, and its lemmas in proofs/solver |
| Shapes and words | layout, rope, terrain, words |
| State | attempt, saved, motion |
| The workbench | bench, cords, knots, panels |
| The gorge | scene, scenery, span, procession, figures |
| The frame | app, masthead, wilds, help, commands |

It uses Stet's look, icons, dialog, menus, tooltips, shortcuts, list_keys and undo. It leaves out
data_table, since the gauges are part of the cable's drawing, and have to line up with its sections.
