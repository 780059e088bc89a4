# Reviews

## 2027-01-09, of 935c023
In the recordings below, `;` stands for a new line. films.map and rows.map are in examples/.

**Tried:** `ignore` lines, CR LF, odd labels and file names, pipes, links, a file given twice or cut
short, and a full disk. About 29,000 randomly wired faulty apps gave no panic and no hang. About
300,000 simulated apps, most with one known bug, were compared with the truth, which found the bugs
below. None was in `ignore`. Of some 70 runs of 3,000 to 500,000 presses, the slowest took 88 seconds.

### Bugs, worst first
**1. One wrong move turns correct presses into faults, if a dialog reuses a screen's number.** With
films.map, Down is dead on Search, and Play has home's number, as README.md allows:

    start 1; right 2; down 2; left 1; down 3; ok 1; back 3

- Right: the one wrong move, at line 3 (rule 6). Without that line the recording passes, and so does
  the whole of it if the design has that dead key.
- It gave that and two extra stops, with no doubt: "down on featured should go to new1, but stopped on
  #3" and "back on featured should stay put, but stopped on #3". Labeling every line but `ok 1`
  doesn't help.

The false faults' keys may never have been recorded. With rows.map, let OK on new1 go to top2:

    start 1; down 3; ok 7; left 6; right 7; ok 1; back 7

That gave three wrong moves and no doubt. One is "back on featured should stay put, but went to new3",
with the keys `back`. Nobody pressed Back there, and on the app it stays put.

With one random wrong move, numbers by position on each screen and no labels, 3 to 5 reports in 100 on
these two designs had surplus faults and no doubt. With labels on 40% of lines, it was about 1 in 100.

**2. An extra stop that shows both inside and outside a dialog makes Back be judged wrongly.** Here a
prompt, which keeps its number, gets in the way of Back on `yes`. Every line has a unique label.

    screen main
      film "Film" right=reset ok=play
      reset "Reset" left=film ok=yes
    dialog details
      play "Play" ok=yes back=opener
    dialog confirm
      yes "Yes" ok=opener back=opener

    start 1 "Film"; right 2 "Reset"; ok 3 "Yes"; back 9 "Sure?"; back 2 "Reset"; left 1 "Film";
    ok 4 "Play"; ok 3 "Yes"; back 9 "Sure?"; ok 3 "Yes"; ok 4 "Play"; back 1 "Film"

- Right: the one extra stop. `film` opened the details, so line 12 is correct. That's the report if
  line 9 has the number 8.
- It also gave "back on play should go to yes, but went to film", with no doubt.

A real fault can be lost too, against rule 4. With films.map:

    start 1 "Featured"; right 9 "Offer"; right 2 "Search"; down 3 "Dune"; ok 4 "Play";
    right 9 "Offer"; right 5 "Cancel"; back 1 "Featured"

- Right: two extra stops, and "back on cancel should go to new1, but went to featured". That's the
  report if line 6 has the number 8.
- It left the wrong move out, and gave the doubt that no explanation was found.

**3. With groups, one wrong move can be reported as many, with no doubt.** Here Back in the dialog
always goes to a4, and the screen is renumbered at each visit.

    screen home
      menu down=a
      a1 down=b right=a2
      a2 down=b left=a1 right=a3
      a3 down=b left=a2 right=a4
      a4 down=b left=a3
      b1 up=a right=b2 ok=play
      b2 up=a left=b1 right=b3 ok=play
      b3 up=a left=b2 right=b4 ok=play
      b4 up=a left=b3 ok=play
    group a a1 a2 a3 a4
    group b b1 b2 b3 b4
    dialog details
      play back=opener

    start 1; down 2; down 3; ok 4; back 5; left 6; down 7; ok 8; back 9; right 9; down 10; right 11;
    right 12; ok 13; back 14; left 15; left 16; left 17; down 18; ok 19; back 20; left 21; left 22;
    down 23; left 24

- Right: that one wrong move (rule 6). The recording passes if the design has `back=a4`.
- It gave six wrong moves, such as "right on b4 should stay put, but went to b1", though the highlight
  was never on b4.

This is rare: 5 of 226,000 recordings on such a design. It also happens where numbers are kept and
every line is labeled. The worst that was seen was 16 faults for one wrong move, in 320 lines.

**4. A prompt before a dialog is called a film, and the film an extra stop.** With films.map, a PIN
prompt comes between new1 and its dialog, and the screen is renumbered on the way back:

    start 1 "Featured"; down 2 "Dune"; ok 3 "Enter PIN"; ok 4 "Play"; back 3 "Enter PIN"; back 6 "Dune"

- Right: one extra stop, "Enter PIN", which accounts for every line.
- It gave "ok on new1 should go to play, but went to new2" and "back on new2 should stay put, but
  stopped on #6 "Dune"", with no doubt.

### Known gaps that could hurt, for the owner to decide
README.md or NOTES.md allows each of these. All but the last use films.map.
- **An advert in a row of films can pass.** This exits with 0, though Right on "Dune" led to "Advert"
  in one session and to "Alien" in the other: `start 1; down 2 "Dune"; right 3 "Advert";
  right 4 "Alien"; start 1; down 2 "Dune"; right 4 "Alien"`.
- **Back to the wrong film passes,** unless that film was seen earlier in the session. This exits with
  0: `start 1; down 2 "Dune"; ok 4 "Play"; back 5 "Heat"`.
- **Behind an extra stop, Back may go anywhere,** and still counts as tested. Only the prompt is
  reported here: `start 1 "Featured"; down 2 "Dune"; ok 3 "Enter PIN"; ok 4 "Play"; back 1 "Featured"`.
- **An ignored key that takes the highlight gets the next key blamed.** With `ignore volume_up`,
  `start 1; down 2; volume_up 9 "Volume"; ok 2` gives "ok on new1 should go to play, but stayed put".
  Its keys, `down ok`, don't repeat that, and the doubt doesn't mention the ignored key.
- **A player that's designed as a `screen`** and returns to its dialog makes a correct Back to the tile
  a wrong move, with no doubt. Nothing warns about such a design.

### Also noticed
A correct app with 6 rows of 10 tiles that remember, numbers by position and labels on 40% of lines
takes 14 seconds for one session of 50,000 presses, and 29 for 500,000. With every line labeled,
200,000 take a fifth of a second. README.md's times for groups don't mention this case.
