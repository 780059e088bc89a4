# Reviews

## 2027-01-09, of 935c023
In the recordings below, `;` stands for a new line. films.map and rows.map are in examples/.

**Tried:** `ignore` lines, CR LF, odd labels and file names, pipes, links, a file given twice or cut
short, and a full disk. About 29,000 randomly wired faulty apps gave no panic and no hang. About
300,000 simulated apps, most with one known bug, were compared with the truth, which found the bugs
below. None was in `ignore`. Of some 70 runs of 3,000 to 500,000 presses, the slowest took 88 seconds.

### Bugs, worst first
**1. One wrong move turns correct presses into faults, if a dialog reuses a screen's number.** With
films.map, Down is dead on Search, and Play has home's number, as README.md allows:

    start 1; right 2; down 2; left 1; down 3; ok 1; back 3

- Right: the one wrong move, at line 3 (rule 6). Without that line the recording passes, and so does
  the whole of it if the design has that dead key.
- It gave that and two extra stops, with no doubt: "down on featured should go to new1, but stopped on
  #3" and "back on featured should stay put, but stopped on #3". Labeling every line but `ok 1`
  doesn't help.

The false faults' keys may never have been recorded. With rows.map, let OK on new1 go to top2:

    start 1; down 3; ok 7; left 6; right 7; ok 1; back 7

That gave three wrong moves and no doubt. One is "back on featured should stay put, but went to new3",
with the keys `back`. Nobody pressed Back there, and on the app it stays put.

With one random wrong move, numbers by position on each screen and no labels, 3 to 5 reports in 100 on
these two designs had surplus faults and no doubt. With labels on 40% of lines, it was about 1 in 100.

**2. An extra stop that shows both inside and outside a dialog makes Back be judged wrongly.** Here a
prompt, which keeps its number, gets in the way of Back on `yes`. Every line has a unique label.

    screen main
      film "Film" right=reset ok=play
      reset "Reset" left=film ok=yes
    dialog details
      play "Play" ok=yes back=opener
    dialog confirm
      yes "Yes" ok=opener back=opener

    start 1 "Film"; right 2 "Reset"; ok 3 "Yes"; back 9 "Sure?"; back 2 "Reset"; left 1 "Film";
    ok 4 "Play"; ok 3 "Yes"; back 9 "Sure?"; ok 3 "Yes"; ok 4 "Play"; back 1 "Film"

- Right: the one extra stop. `film` opened the details, so line 12 is correct. That's the report if
  line 9 has the number 8.
- It also gave "back on play should go to yes, but went to film", with no doubt.

A real fault can be lost too, against rule 4. With films.map:

    start 1 "Featured"; right 9 "Offer"; right 2 "Search"; down 3 "Dune"; ok 4 "Play";
    right 9 "Offer"; right 5 "Cancel"; back 1 "Featured"

- Right: two extra stops, and "back on cancel should go to new1, but went to featured". That's the
  report if line 6 has the number 8.
- It left the wrong move out, and gave the doubt that no explanation was found.

**3. With groups, one wrong move can be reported as many, with no doubt.** Here Back in the dialog
always goes to a4, and the screen is renumbered at each visit.

    screen home
      menu down=a
      a1 down=b right=a2
      a2 down=b left=a1 right=a3
      a3 down=b left=a2 right=a4
      a4 down=b left=a3
      b1 up=a right=b2 ok=play
      b2 up=a left=b1 right=b3 ok=play
      b3 up=a left=b2 right=b4 ok=play
      b4 up=a left=b3 ok=play
    group a a1 a2 a3 a4
    group b b1 b2 b3 b4
    dialog details
      play back=opener

    start 1; down 2; down 3; ok 4; back 5; left 6; down 7; ok 8; back 9; right 9; down 10; right 11;
    right 12; ok 13; back 14; left 15; left 16; left 17; down 18; ok 19; back 20; left 21; left 22;
    down 23; left 24

- Right: that one wrong move (rule 6). The recording passes if the design has `back=a4`.
- It gave six wrong moves, such as "right on b4 should stay put, but went to b1", though the highlight
  was never on b4.

This is rare: 5 of 226,000 recordings on such a design. It also happens where numbers are kept and
every line is labeled. The worst that was seen was 16 faults for one wrong move, in 320 lines.

**4. A prompt before a dialog is called a film, and the film an extra stop.** With films.map, a PIN
prompt comes between new1 and its dialog, and the screen is renumbered on the way back:

    start 1 "Featured"; down 2 "Dune"; ok 3 "Enter PIN"; ok 4 "Play"; back 3 "Enter PIN"; back 6 "Dune"

- Right: one extra stop, "Enter PIN", which accounts for every line.
- It gave "ok on new1 should go to play, but went to new2" and "back on new2 should stay put, but
  stopped on #6 "Dune"", with no doubt.

### Known gaps that could hurt, for the owner to decide
README.md or NOTES.md allows each of these. All but the last use films.map.
- **An advert in a row of films can pass.** This exits with 0, though Right on "Dune" led to "Advert"
  in one session and to "Alien" in the other: `start 1; down 2 "Dune"; right 3 "Advert";
  right 4 "Alien"; start 1; down 2 "Dune"; right 4 "Alien"`.
- **Back to the wrong film passes,** unless that film was seen earlier in the session. This exits with
  0: `start 1; down 2 "Dune"; ok 4 "Play"; back 5 "Heat"`.
- **Behind an extra stop, Back may go anywhere,** and still counts as tested. Only the prompt is
  reported here: `start 1 "Featured"; down 2 "Dune"; ok 3 "Enter PIN"; ok 4 "Play"; back 1 "Featured"`.
- **An ignored key that takes the highlight gets the next key blamed.** With `ignore volume_up`,
  `start 1; down 2; volume_up 9 "Volume"; ok 2` gives "ok on new1 should go to play, but stayed put".
  Its keys, `down ok`, don't repeat that, and the doubt doesn't mention the ignored key.
- **A player that's designed as a `screen`** and returns to its dialog makes a correct Back to the tile
  a wrong move, with no doubt. Nothing warns about such a design.

### Also noticed
A correct app with 6 rows of 10 tiles that remember, numbers by position and labels on 40% of lines
takes 14 seconds for one session of 50,000 presses, and 29 for 500,000. With every line labeled,
200,000 take a fifth of a second. README.md's times for groups don't mention this case.

## 2027-01-09, second review, of 7415238
The code is the same as above, so those bugs are still open. `;` again stands for a new line.

**Tried,** where the first review didn't: one bug that many tiles share, prompts on the way back from
a dialog, labels that change (toggles, clocks, "Loading", search results), several screens with nested
dialogs, and 10,000 short sessions. About 200,000 simulated runs gave no panic. On most of them, the
reported keys were pressed on the simulated app. None of 20,000 correct apps got a fault without a doubt.

### Bugs, worst first
**1. If many tiles share one bug, correct presses are blamed instead, with no doubt.** With films.map,
OK is dead on every tile. Numbers are kept, and every line has a label:

    start 1 "Featured"; down 2 "Dune"; ok 2 "Dune"; right 3 "Alien"; ok 3 "Alien"; right 4 "Heat";
    ok 4 "Heat"

- Right: OK stayed put on new1, new2 and new3. The recording passes if the design has those dead keys,
  and without its last line it gets the first two (rule 6).
- It gave the first, and "right on new1 should go to new2, but stopped on #3 "Alien"". It calls both
  #2 and #4 new1, though the screen was never left. new2 and new3 are "never reached", and their OK is
  untested (rule 2).

Without labels, the dead key can be left out altogether (rule 4). This gets no wrong move and no
doubt, just two extra stops, on Down from featured and from search:

    start 1; down 2; ok 2; right 3; ok 3; right 4; ok 4; down 5; ok 5; left 6; ok 6; left 7; ok 7

The same tour of 6 rows of 10 tiles, with titles, gave 1 wrong move and 30 extra stops for 60 dead
keys. It also happens if the dialog opens on Cancel from every tile. A labeled tour then gave two of
the 60, and three false faults on Right, Down and Left, with no doubt.

These are 40 runs each on those 60 tiles, with numbers kept and three random sessions of 100 presses:

| The bug | Labels | Faulty keys found | Reports with a false fault and no doubt |
|-|-|-|-|
| OK is dead | none | 29 of 897 | 40 |
| OK is dead | all | 834 of 892 | 7 |
| OK opens on Cancel | none | 55 of 679 | 39 |
| OK opens on Cancel | all | 592 of 710 | 19 |

With ten sessions of 300 presses, nearly every report was right or had a doubt.

**2. A fault's keys can cut through a prompt to the wrong film, and not repeat the fault.** With
films.map, a prompt follows Back on Play, and either Back or OK closes it and returns to the film.
Left is dead on top3. Numbers are kept, and every label is unique and recorded:

    start 1 "Featured"; down 2 "Dune"; ok 8 "Play"; back 9 "Rate it"; back 2 "Dune"; right 3 "Alien";
    right 4 "Heat"; down 5 "Jaws"; ok 8 "Play"; back 9 "Rate it"; ok 5 "Jaws"; left 5 "Jaws"

- Right: the keys `down right right down left` for "left on top3". That's the report if line 11 has
  `back`. README.md says that a fault's keys repeat it, and no number or label is reused here.
- It gave `down ok back ok left`, and `after: down ok back ok` for top3, with no warning. Those open
  and close new1's dialog, so they end on new1, where Left rightly stays put.

A prompt whose OK always went to top3 would fit too, so rule 1's exception could be stretched to cover
this. But a tester who types these keys never gets to top3, and a recorded way there is as short.

**3. A prompt on the way back gets the film reported as an extra stop,** if the screen is renumbered.
This is like the first review's bug 4, but the prompt comes as the dialog closes. With films.map:

    start 1 "Featured"; down 2 "Dune"; ok 3 "Play"; back 4 "Rate it"; right 4 "Rate it";
    up 4 "Rate it"; ok 5 "Dune"

- Right: one extra stop, "Rate it". That's the report if the last line has the number 2, and a film
  may have a new number once its dialog closes.
- It also gave "ok on #4 "Rate it" stopped on #5 "Dune"", with no doubt. Without lines 5 and 6, it
  calls the prompt new1, and reports only "ok on new1 should go to play, but stopped on #5 "Dune"".

With just this bug, every line labeled and three sessions of 30 presses, 520 of 1,000 reports had a
false fault and no doubt. If numbers are kept, 2 did, but 189 said that no explanation was found.

**4. A label that keeps changing takes quadratic time.** A soak test holds Right on a seek bar, whose
label is its position. The app is correct.

    screen home
      film "Film" ok=seek
    dialog player
      seek back=opener

    start 1 "Film"; ok 2 "0"; right 2 "1"; right 2 "2"; ... right 2 "40000"

- Right: a second or two. README.md gives up to a minute for half a million presses with titles, and
  these 40,000 take a hundredth of a second if the label stays the same.
- It took 8 seconds for 10,000 presses, and 136 for 40,000. The report was right.

### Gaps that could hurt, for the owner to decide
- **A dialog can't be open twice,** and neither README.md nor NOTES.md says so. If a film's details
  lead to an actor, and on to another film's details, a correct Back is a wrong move, with no doubt. A
  Back that skips them all and goes home exits with 0. Lines 6 and 7 are blamed here:

      screen home
        film "Film" ok=play
      dialog details
        play "Play" down=actor back=opener
        actor "Actor" up=play ok=role back=opener
      dialog person
        role "Role" ok=play back=opener

      start 1 "Film"; ok 2 "Play"; down 3 "Actor"; ok 4 "Role"; ok 5 "Play"; back 4 "Role";
      back 3 "Actor"; back 1 "Film"

- **One advert whose text changes is an extra stop for each text,** though NOTES.md also says that one
  is reported once for each move that led to it. With films.map, this gives three:
  `start 1 "Featured"; right 9 "Skip in 3"; up 9 "Skip in 2"; up 9 "Skip in 1"; right 2 "Search"`.
