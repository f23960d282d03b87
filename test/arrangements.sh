#!/bin/sh
# A style sheet can't share a condition with Stet code, so this checks that the drawing turns by the
# one that arranges the page. It also checks that no other sheet goes by the window's size.
tall=$(sed -n 's/.*Window.matches_media("\(.*\)").*/\1/p' site/src/bench.stet)
if ! grep -qxF "@media $tall {" site/arrangements.css; then
  echo "site/arrangements.css has no block for the condition in bench.stet: $tall"
  exit 1
fi

if grep -nE '@media.*(width|height|orientation)' site/style.css site/src/*.css; then
  echo "A rule that goes by the window's size belongs in site/arrangements.css."
  exit 1
fi
