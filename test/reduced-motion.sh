#!/bin/sh
# Every transition and animation has to be in a block that reduced motion turns off. A page test
# can't check that, since it finishes them before it looks.
awk '
  FNR == 1 || /^}/ { may_move = 0 }
  /^@media \(prefers-reduced-motion: no-preference\) \{$/ { may_move = 1 }
  !may_move && /(transition(-duration)?|animation(-name)?) *:/ {
    print FILENAME ":" FNR ": this runs with reduced motion too: " $0
    failed = 1
  }
  END { exit failed }
' site/*.css site/src/*.css
