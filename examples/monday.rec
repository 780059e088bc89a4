start 11 "Featured"
right 12 "Search"
left 11
down 20
right 22
right 22
left 21
left 20
ok 50 "Play"
right 57 "Try Premium"
right 51 "Cancel"
ok 20
