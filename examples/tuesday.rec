start 804
up 804
down 311 "Dune"
down 95
right 96
ok 640
back 311
