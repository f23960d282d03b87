# Twist the Grass Cable

A puzzle in one web page. Villagers are making a bridge cable from cords with thick and thin
stretches. Cross a few of them until every section is strong enough, and then send the procession
over the gorge. There are twelve bridges, and then wild gorges, each made from a number in its
address, so that a friend can try the same one.

Press a **+** to cross two cords, again to put the other on top, and a third time to uncross them.
Point at a section to see how its strength adds up. There are hints and undo, it can be played by
keyboard or on a phone, and the browser keeps your crossings and your best results.

It's written in Stet, whose pages are experimental. It has only been tried in Chromium.

    stet run --watch    # serves it at http://127.0.0.1:8080, and needs Node 22.15 or later
    stet prove          # proves the claims
    stet test           # runs the tests, two of which need Chromium
    stet release        # writes the site to site/dist

## The rules

From the brief:

- Each cord keeps its exact sequence of strengths.
- A crossing swaps two neighboring cords for the rest of the span, and uses one extra unit of the
  upper one, so its later patches slide toward the near bank.
- A cable passes only if every cord reaches the far side and every section meets its load.
- A failure marks the first weak section.

Where the brief was silent, these were chosen:

- "Outer lanes carry more" means that a section's strength is the sum of its cords' strengths, with
  the two outer lanes counted twice. No single cord has a load of its own.
- The unit that a crossing uses up bears nothing, so a thin patch can be hidden in one.
- A section in which a cord has run out is weak, however strong the other cords are.
- There's room for one crossing between two sections. Each bridge allows one crossing more than the
  fewest that will do.
- A pass counts once the procession sets out. Any change to the cable calls the procession back.
- A hint leads toward the nearest cable that passes, which may not have the fewest crossings.

## What's proved

These hold for every bridge and every set of crossings, in any call that returns.

- A cord's lane in each section is the one that its crossings lead to. Its units come in order, one
  to a section, with one more used each time that it goes over. No two cords share a lane, none
  leaves the bridge, and a crossing changes nothing on its near side (route.stet, cable.stet).
- A section's strength is the sum above. A cable passes exactly when every cord reaches and every
  section meets its load, and otherwise the verdict names the first weak section (survey.stet).
- A cable never has more crossings than its bridge allows, even one that's read from storage. Setting
  a crossing changes only that place, never alters the cords, and is refused only if it would go
  over the allowance (cable.stet).
- Noting a trial never loses or worsens a best result, and a cable that fails changes none
  (record.stet).

## What's only tested

- The solver, which gives the hints and the fewest crossings, is compared on small bridges with a
  plain model that tries every plan (model.tests).
- Each of the twelve bridges has an answer that the plain model passes. A wild gorge is checked by
  the solver every time that one is made, and 36 of them are checked against the model too.
- All that the page draws and says, such as the cords, the gauges, the written sum and the flag, and
  its buttons, keys and saving, have page tests. The scenery and the help's wording were only
  looked at. Reduced motion isn't tested, and nobody has tried it with a screen reader.

## The code

It's all in site/src, where a .css or .tests file belongs to the .stet file of the same name.

| Part | Files |
|-|-|
| The rules | route, bridge, survey, cable, record |
| The puzzles | levels, gorges, solver |
| Shapes and words | layout, rope, terrain, words |
| State | attempt, saved, motion |
| The workbench | bench, cords, knots, panels |
| The gorge | scene, scenery, span, procession, figures |
| The frame | app, masthead, wilds, help, commands |

It uses Stet's look, icons, dialog, menus, tooltips, shortcuts, list_keys and undo. It leaves out
data_table, since the gauges are part of the cable's drawing, and have to line up with its sections.
