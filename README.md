# navmatch

Pairs a television interface's designed focus map with recorded remote control sessions. It works
out which element each recorded number is, and reports wrong moves, extra stops and untested moves.
Each fault comes with a short sequence of keys, from the home screen, that reproduces it.

    stet build
    cd examples
    ../tmp/main films.map monday.rec tuesday.rec

That prints [examples/report.txt](examples/report.txt), which ends:

    Wrong moves
      right on new1 should go to new2, but went to new3
        keys: down right
        seen: monday.rec:5
      back on play should go to top2, but went to new1
        keys: down down right ok back
        seen: tuesday.rec:7

    Extra stops
      right on play should go to cancel, but stopped on #57 "Try Premium"
        keys: down ok right
        seen: monday.rec:10

    2 wrong moves, 1 extra stop, 45 of 60 moves untested

`--json` prints the same report as JSON. The exit code is 1 if there are faults, 3 if there's a
doubt but no fault, 0 if there's neither, and 2 if the input can't be used. An untested move isn't a
fault.

The report ends with a **Doubt**, which is `doubt` in the JSON, in two cases:
- No explanation was found that fits every line. Names may then be wrong, and one bug may show as
  many faults.
- The recordings fit both a wrong move and a correct app that reuses a number or a label, or reorders
  a row. The doubt names the first press that would be a wrong move. It's listed as a fault if that
  key always went wrong. Otherwise there's the doubt alone. So a reordered row, or a correct app that
  reuses numbers, may get a doubt. A few more presses after it usually settle which it is.

## The design

    keys up down left right ok back

    screen home
      search "Search"  down=film1
      film1            up=search right=film2 ok=play
      film2            up=search left=film1 ok=play

    dialog details
      play "Play"      back=opener

- `keys` lists the remote's keys. Without that line, they're these six.
- An indented line is an element: a unique name, its label if that's fixed, and where each key
  leads. A key that's left out should leave the highlight where it is. The first element is home.
- A button whose text changes, such as Play/Pause, is designed as one element with no label.
- A `dialog` is anything that opens on top of a screen or of another dialog. Design it once, however
  many tiles open it. In a dialog, `opener` is the element that it was opened from. Going to a
  `screen` closes every dialog, so a player that returns to an open dialog has to be a `dialog` too.

## Keys to ignore

    ignore mute volume_up volume_down

If the recorder logs keys that nobody means to test, name them like this. A recording's line with one
of them is then skipped, as a comment is. The press isn't judged and isn't in any key sequence, and
the report's line numbers are still those of the file.

- `ignore KEY...` isn't indented, may stand anywhere after any `keys` line, and doesn't end the screen
  above it. A design may have several.
- An ignored key isn't one of the design's keys. It's never listed as untested or counted in the
  totals, and an element can't have a move for it.
- The design is refused if an `ignore` line has no key, or has `start`, one of the design's keys or
  a key that's already ignored. So to ignore one of the usual six, write a `keys` line without it.
- In a recording, an ignored key's line still has to be written as any other press is, and come after
  a `start`. A key that's neither the design's nor ignored gets the recording refused.

## Rows and menus that remember

    screen home
      featured "Featured"  down=new
      new1  up=featured down=top right=new2
      new2  up=featured down=top left=new1
    group new new1 new2

      top1  up=new right=top2
      top2  up=new left=top1
    group top top1 top2

A move that names a group should go to the member that last had the highlight, or to the first if
none has. [examples/rows.map](examples/rows.map) also has groups that overlap, and one in a dialog.

- `group NAME MEMBER...` isn't indented, may stand anywhere after any `keys` line, and doesn't end
  the screen above it. Its members are elements of one screen or dialog, and may be in other groups
  too. Its name can't be `opener`, an element's or another group's.
- Each session starts with nothing remembered. A member is remembered however the highlight got
  there, and an extra stop changes nothing.
- A screen's groups remember for the whole session. A dialog's forget when it closes, but not while
  another is on top of it.

A fault names the member that was expected. Every key sequence starts with nothing remembered, and
sets up what it relies on:

    down on featured should go to new2, but went to new1
      keys: down right up down

A group that was only ever entered at its first member could be forgetting, so it's listed under
**Untested memory**, if it has several members and a move names it. That's `untested_memory` in the
JSON, which is there whenever the design has a group. The totals and the exit code ignore it.

Sequences aren't always the shortest possible. These are their lengths, for faults and after `after:`,
on 20 apps with 6 rows of 10 tiles, each recorded for ten sessions of 300 presses (test/rows.py):

| The app | Its numbers | Median keys | Most keys |
|-|-|-|-|
| is correct | are kept | 9 | 14 |
| is correct | are new at each visit | 9 | 29 |
| has one row that forgets | are kept | 9 | 19 |
| has one row that forgets | are new at each visit | 9 | 39 |

Those runs take about a tenth of a second, and 90,000 presses take a second or two. The limits are:
- With a doubt, or other faults in an app that reuses numbers, a sequence may be a session's own
  keys, and so run to hundreds.
- Sequences set memory up as it's designed. If a key leads to the wrong group, they may not repeat
  the fault. `seen` then says where to find the original keys.
- Which member is expected follows from the names. If a wrong move goes unnoticed, or is put on a
  neighbor, a sequence may set up the wrong member. With two rows that forget and two sessions of 80
  presses, that happened to 3 faults in 880.
- A group that forgets is found as one cause, and so is one that's entered straight below the tile
  that was left. Other bugs are found one by one, and less surely than without groups: three wrong
  moves on 60 tiles take up to ten seconds, and about 1 in 20 is missed or put on a neighbor.
- There's no limit on groups or members. Half a million presses on 100 rows of 50 tiles take up to
  ten seconds if at most one row forgets, and sequences have up to 160 keys, or 900 if all the presses
  are one session. With many bugs at that size, it takes about a minute, and names may be wrong. If
  one such session is also renumbered at each visit, and a group goes wrong after visits, it takes
  two or three minutes, and sequences run to thousands of keys.

### Faults that need a visit

A row may only forget once a dialog was opened, and a dialog may remember after it closes. Either
shows as a move to a group that lands on another of its members. The *visits* of such a press are the
screens and dialogs, other than the group's own, that had the highlight since any member last had it
in that session. If no member has had it there are none, and an extra stop isn't a visit.

If every press that showed a fault has a visit, its keys follow the press at the first `seen`. They
highlight the member that last had the highlight, and then make each of that press's visits, with no
other member or visit before the faulty press:

    up on top1 should go to new2, but went to new1
      keys: down right down ok back up

A recording can't say which visit mattered, or whether any did, so a row that always forgets may get
such keys too. If any press showed the fault with no visit, the keys only set memory up as designed.

These are the faults' keys on the same simulated apps. The first figure is for numbers that are kept,
and the second for ones that are new at each visit.

| The bug | Median keys | Most keys | Faults that their keys repeat |
|-|-|-|-|
| a row forgets when the dialog opens | 15, 17 | 54, 83 | all 224, all 224 |
| a row forgets when the player is shown | 18, 21 | 37, 47 | all 102, all 96 |
| the dialog's buttons remember after it closes | 14, 18 | 38, 47 | all 685, all 685 |
| all six rows forget when the dialog opens (4 apps, new numbers) | 17 | 76 | 179 of 185 |

The keys can still fail if:
- a visit that they make, or one on the way, makes a group forget that they then rely on. That's what
  happened with six rows, and it's rare with one;
- a name is wrong. With one bug and only two sessions of 80 presses, that spoiled 6 faults in 1,079;
- the bug depends on the order of the visits, how often they're made or what's done during them.

Other faults' keys, and those after `after:`, make no such visits. So they may go astray if they pass
through one of these faults.

## The recordings

    start 11 "Search"
    down 20
    ok 57 "Play"
    back 20

`start` begins a session on the home element, and a file may have several. Each other line is a key,
the number of the element that then had the highlight, and its label if that was captured. Numbers
may differ between sessions, and whenever a screen or dialog is entered again. One number may belong
to several elements, so long as they aren't on one screen during one visit. Only a labeled
`start` line is checked: it's refused if home can't have that label. Without a label, a session that
began somewhere else shows as faults, or not at all.

In both files, `#` starts a comment, and a label may contain `\"` and `\\`. A byte-order mark at
the start of any line is ignored, so files can be joined by `cat`.

A *title* is a label on an element that has none in the design. It counts for one thing, and never
between sessions. If a move that's designed as `opener` lands on a title that isn't the opener's
latest, and just one other element of that screen has it as its latest, that's a wrong move to that
element. It comes with a doubt unless later presses settle it, and there's the doubt alone if the key
also went right from that opener. If later presses show that the highlight was on the opener, the row
was reordered, and nothing is reported. All of this goes for a move to a group too, with the expected
member in the opener's place.

## How it works

1. **Map.** Sessions are joined at home, and onward wherever the same key was pressed on the same
   element with the same member expected (src/history.stet), unless something that was recorded tells
   them apart (src/joining.stet).
2. **Pair.** Names spread outward from home (src/spreading.stet). Then they're rearranged for as long
   as that explains the recordings with fewer faults (src/refining.stet).
3. **Explain.** If faults remain, it supposes a wrong move or an extra stop, and follows the presses
   after it to see if they fit (src/explaining.stet). An explanation of every line replaces the
   pairing if it has fewer faults, or as many that are easier to believe (src/blame.stet). Before
   anything else, it tries whether some groups forget (src/forgetting.stet).
4. **Survey.** If several remain, it weighs all of the recordings at once, and keeps the wrong moves
   and extra stops that account for the most (src/surveying.stet). It may also suppose that the app
   reuses numbers, or that a film is called what a button is. If that alone accounts for
   everything, the design is believed. If every line has a label that names it, and numbers are
   reused, the labels are believed (src/matching.stet).
5. **Check titles.** If a way back has landed on another element's title, it supposes that it went
   there (src/guessing.stet), and keeps that if it leaves no more to explain (src/returning.stet).
6. **Report.** Each press is compared with the design (src/findings.stet), and each fault gets the
   shortest recorded route, avoiding keys that didn't always do the same (src/routes.stet). If a
   faulty app seems to reuse numbers, a shortcut can't be trusted, so the route is a session's own
   keys, from its start or the last line with home's label, unless those are more than 1,000. With
   groups, the search carries what they remember (src/memory.stet), falls back on a session's own
   keys, and leaves out detours that set up nothing (src/detours.stet). For a fault that needs visits
   (src/absences.stet), it goes backward from the faulty press (src/revisiting.stet).

With few labels, several explanations may fit, and the blame can fall on a neighbor of the faulty
element, or on nothing. Where a wrong move could equally well have landed on several elements, the
report names any one of them, the same on every run, and doesn't say that others fit. An extra stop
that acts just as a designed element would is taken for a wrong move to that element. Recording more
labels, or going back over the same ground, settles these. Labels also shorten the keys for an app
that renumbers its screens.

## What's proved and what's tested

The program first builds a map from the recordings. The map says which element each line is, which
element opened each dialog, and which member each move to a group expected. **That the map is right is
only tested,** and the proofs take it as given. Where it's wrong, a correct press may be blamed, a
wrong one may be missed, and a fault's keys may not repeat it.

**Proved** of the report (src/report.stet):
- A fault's keys are recorded presses. The first is made where a session started, each of the others
  where the one before it ended, and the last shows the fault. The fault names that last key, the
  element that it was pressed on and the one that it led to.
- The keys after `after:` are recorded presses too, and lead to their element. That "never reached" is
  true is only tested.
- A key is listed as untested on an element if it was never pressed there, and only then. A fault
  always blames a key that was pressed.
- An ignored key is never listed as untested, or counted among the designed moves. Reading the
  `ignore` lines, and skipping those keys' presses, is only tested.
- Every wrong move is a recorded press that goes against the design, and every such press is in some
  fault's `seen`. Keys on an extra stop aren't judged, and if an extra stop opened a dialog, the way
  back only has to move the highlight.
- A group is listed under Untested memory if it has several members and a move names it, but no such
  move was pressed while it remembered another member than its first. No other group is listed.

The rest of a fault is only tested, such as where the key should have gone, and the warning that its
keys don't always do the same.

**Proved** of what's printed (src/main.stet, src/report_text.stet):
- The exit code for a report is 1 if it has a fault, 3 if it has only a doubt, and 0 if it has neither.
- The report's JSON reads back as the same report.
- The report's text has each fault's keys, each group whose memory is untested, and any doubt.

The rest of the text is only tested: the sentence that describes a fault, its `seen` line (which gives
only the first press), what the tables show, and the totals. So is printing the JSON for `--json` and
the text without it, that the text has no other keys, and that a design's names are unique.

**Proved** of a session's start (src/recordings.stet): it's refused for beginning on the wrong element
only if its `start` line has a label. That a wrong label is refused is only tested.

**Checked on every run.** If one of these checks failed, the program would stop without a report.
- Two numbers, or one number in two sessions, are joined on the map only if each key that was pressed
  on both, with the same member expected, led to the same place. This check is proved. That two places
  aren't given one name, and that two elements with one number are told apart, is only tested.
- Each key sequence is replayed with nothing remembered, and each of its moves to a group has to expect
  the member that its recorded press did. It's proved that no sequence skips this check. The replay
  itself is only tested.
- If each press of a fault had a visit, the fault's last key has to come after the same member, and
  just the same visits, as it did when it was recorded. This check is proved. That the keys also make
  the visits of another fault that they pass through, and that a fault which happened with no visit
  gets none, is only tested.

**Only tested:** reading the files, finding the map and the pairing, that sequences are short, and
when there's a doubt. On simulated apps, the tests require that:
- an app that follows its design gets no faults, and every element its right name. That includes
  designs that are wired at random, numbers that are reused, and films that have a button's label.
  With those last two, one or two short recordings in 100 are just what a faulty app would leave,
  and each gets that fault with a doubt;
- the same goes for one whose rows remember, and its key sequences and untested memory are right;
- on 60 tiles with one row that forgets, exactly the presses that went wrong are reported, with keys
  that repeat them. If the app keeps its numbers, no sequence has a detour that sets up nothing and
  makes no visit that's needed;
- if one group, on a screen or in a dialog, remembers until some other screen or dialog is shown, and every
  label is unique and recorded, each fault's keys make its visits and repeat it. On 60 tiles, they do at
  least as well as the table of such faults says;
- when every label is unique and recorded, exactly the bugs that were met are reported, however the
  elements are numbered;
- an app that keeps its numbers gets a fault or a doubt for one wrong move, if following the design
  would give one number to two elements. And two sessions that each show a fault don't pass together;
- a session that ends as a dialog goes back to a film that was seen earlier, from another film of
  that screen, gets just that wrong move and a doubt, if every line has its label. Titles change
  nothing for a correct app whose films keep their places, even in several rows;
- an extra stop with an element's label doesn't get its name, if a key did something else on each
  and the app keeps its numbers;
- a session whose first number later has another label gets the same faults whether or not its
  `start` line has home's;
- keys that showed different labels in two sessions come with a way to replay the session;
- a fault's keys repeat it on the faulty app, and each of them makes a move that was really recorded.
  With groups, that's for apps whose every label is unique and recorded, and those in test/rows.py.
  This isn't assured if a key only sometimes goes wrong, or if a faulty app reuses a number or a
  label and that goes unnoticed. That happened in 1 of 800 apps whose films had a button's label,
  and in 1 or 2 in 100 small faulty apps that reuse numbers and are wired at random.
  `seen` then says where to find the original keys;
- one wrong move gives at most one fault, and the design with that move gives every element the name
  that's reported;
- on 40 apps with 60 unlabeled tiles and six wrong moves each, which are renumbered at each visit,
  exactly the bugs that were met are reported. With extra stops or reused numbers, no report has
  over twice as many faults as bugs without a doubt (test/catalog.py). Other apps do less well: 1
  in 80 gets a surplus fault, and a bug that's met just once may be missed or put on a neighbor;
- 300 apps with three bugs each score at least as well as this table says.

| Screens that are renumbered | Lines with a label | Bugs found | False alarms for each 100 bugs |
|-|-|-|-|
| 3 in 10 | none | 89% | 7 |
| 3 in 10 | 40% | 95% | 3 |
| all | none | 86% | 10 |
| all | 40% | 94% | 3 |

A bug is a key on an element that went wrong in a recording, and it's found if an entry blames that
element and key. Every other entry under Wrong moves and Extra stops is a false alarm, including a
second one for the same bug.

Half a million presses on 5,000 elements take a second or two, or half a minute if they show
thousands of faults. If every line has a title and numbers start again at each visit, they can take
a minute. A session that rebuilds a screen 200,000 times takes two seconds. If titles call ways back
wrong, half a million presses take up to ten seconds. With two bugs on 60 tiles, 90,000 presses take
a few seconds, or up to half a minute if numbers start again at each visit (slow/long_recordings.sh,
which is run by hand).

A faulty app's recordings are matched twice, and take twice as long, if a `start` line has no label
and its number later has another element's. Labeling the `start` lines avoids that.

Each search is cut off after some seconds' work, counted in steps so that the report is the same on
any machine. On 60 unlabeled tiles that are renumbered at each visit, six bugs take about a second,
14 are usually explained, and 30 aren't. On 5,000, three wrong moves may already be too many. Without
an explanation, the report has the best pairing that was found, and a doubt.
