Elements
  featured           "Featured"     #11 at monday.rec:1, #804 at tuesday.rec:1
  search             "Search"       #12 at monday.rec:2
  new1               "Dune"         #20 at monday.rec:4, #311 at tuesday.rec:3
  new2               -              #21 at monday.rec:7
  new3               -              #22 at monday.rec:5
  top1               -              #95 at tuesday.rec:4
  top2               -              #96 at tuesday.rec:5
  play from new1     "Play"         #50 at monday.rec:9
  play from top2     -              #640 at tuesday.rec:6
  cancel from new1   "Cancel"       #51 at monday.rec:11
  (extra) from new1  "Try Premium"  #57 at monday.rec:10

Untested moves
  featured  left ok back                at the start
  search    up down right ok back       after: right
  new1      up left back                after: down
  new2      up down right ok back       after: down right left
  new3      up down ok back             after: down right
  top1      up down left ok back        after: down down
  top2      up down left right back     after: down down right
  top3      up down left right ok back  never reached
  play      up down left ok             after: down ok
  cancel    up down left right back     after: down ok right right

Wrong moves
  right on new1 should go to new2, but went to new3
    keys: down right
    seen: monday.rec:5
  back on play should go to top2, but went to new1
    keys: down down right ok back
    seen: tuesday.rec:7

Extra stops
  right on play should go to cancel, but stopped on #57 "Try Premium"
    keys: down ok right
    seen: monday.rec:10

2 wrong moves, 1 extra stop, 45 of 60 moves untested
