# navmatch

Pairs a television interface's designed focus map with recorded remote control sessions. It works
out which element each recorded number is, and reports wrong moves, extra stops and untested moves.
Each fault comes with a short sequence of keys, from the home screen, that reproduces it.

    stet build
    cd examples
    ../tmp/main films.map monday.rec tuesday.rec

That prints [examples/report.txt](examples/report.txt), which ends:

    Wrong moves
      right on new1 should go to new2, but went to new3
        keys: down right
        seen: monday.rec:5
      back on play should go to top2, but went to new1
        keys: down down right ok back
        seen: tuesday.rec:7

    Extra stops
      right on play should go to cancel, but stopped on #57 "Try Premium"
        keys: down ok right
        seen: monday.rec:10

    2 wrong moves, 1 extra stop, 45 of 60 moves untested

`--json` prints the same report as JSON. The exit code is 0 if there are no faults, 1 if there are,
and 2 if the input can't be used. An untested move isn't a fault.

## The design

    keys up down left right ok back

    screen home
      search "Search"  down=film1
      film1            up=search right=film2 ok=play
      film2            up=search left=film1 ok=play

    dialog details
      play "Play"      back=opener

- `keys` lists the remote's keys. Without that line, they're these six.
- An indented line is an element: a unique name, its label if that's fixed, and where each key
  leads. A key that's left out should leave the highlight where it is. The first element is home.
- A `dialog` is anything that opens on top of a screen or of another dialog. Design it once, however
  many tiles open it. In a dialog, `opener` is the element that it was opened from.

## The recordings

    start 11 "Search"
    down 20
    ok 57 "Play"
    back 20

`start` begins a session on the home element, and a file may have several. Each other line is a key,
the number of the element that then had the highlight, and its label if that was captured. Numbers
may differ between sessions, and whenever a screen or dialog is entered again.

In both files, `#` starts a comment, and a label may contain `\"` and `\\`.

## How it works

1. **Map.** Sessions are joined at home, and onward wherever the same key was pressed on the same
   element, unless something that was recorded tells them apart (src/joining.stet).
2. **Pair.** Names spread outward from home (src/spreading.stet). Then they're rearranged for as long
   as that explains the recordings with fewer faults (src/refining.stet).
3. **Explain.** If faults remain, it supposes a wrong move or an extra stop, and follows the presses
   after it to see if they fit (src/explaining.stet). An explanation of every line replaces the
   pairing if it has fewer faults, or as many that are easier to believe (src/blame.stet).
4. **Report.** Each press is compared with the design (src/findings.stet), and each fault gets the
   shortest recorded route, avoiding keys that didn't always do the same (src/routes.stet).

With few labels, several explanations may fit, and the blame can fall on a neighbor of the faulty
element, or on nothing. Where a wrong move could equally well have landed on several elements, the
report names any one of them, the same on every run, and doesn't say that others fit. An extra stop
that acts just as a designed element would is taken for a wrong move to that element. Recording more
labels, or going back over the same ground, settles these. Labels also shorten the keys for an app
that renumbers its screens.

## What's proved and what's tested

**Proved,** for whatever map and pairing were found:
- Each fault's sequence starts where a session started, and ends with a press that shows the fault.
  Each of its steps is a recorded press, made from where the step before it ended.
- A key is called untested exactly when it was never pressed on that element, and such a key is
  never blamed for a fault.
- A wrong move is always a recorded press that goes against the design, and every such press is in
  some fault.

**Checked on every run,** by a check that's proved: two recorded elements are one on the map only if
each key that was pressed on both led to the same place.

**Only tested:** reading the files, finding the map and the pairing, that sequences are short, and
turning the findings into text or JSON. On simulated apps, the tests require that:
- an app that follows its design gets no faults, and every element its right name;
- when every label is unique and recorded, exactly the bugs that were met are reported;
- a fault's keys repeat it on the faulty app. This isn't assured if a dialog reuses its numbers and
  the elements around it can't be recognized, and `seen` then says where to find the original keys;
- one wrong move gives at most one fault, and the design with that move gives every element the name
  that's reported;
- 300 apps with three bugs each score at least as well as this table says.

| Screens that are renumbered | Lines with a label | Bugs found | False alarms for each 100 bugs |
|-|-|-|-|
| 3 in 10 | none | 88% | 11 |
| 3 in 10 | 40% | 94% | 7 |
| all | none | 85% | 18 |
| all | 40% | 93% | 18 |

A bug is a key on an element that went wrong in a recording, and it's found if an entry blames that
element and key. Every other entry under Wrong moves and Extra stops is a false alarm, including a
second one for the same bug, as a renumbered extra stop may get.

Half a million presses on 5,000 elements take under a second, or half a minute if they show
thousands of faults. A session that rebuilds one unlabeled screen 10,000 times takes 7 seconds, and
that grows with the square of the count.

The search for an explanation is cut off after about five seconds' work, counted in steps so that
the report is the same on any machine. On 5,000 unlabeled tiles that are renumbered at each visit,
that was enough for two wrong moves but not for three. If it finds none, as for a very erratic app,
the report has the pairing from step 2, where one wrong move may still show as many faults.
