# Notes

## Open questions about the spec
None.

## Rules that must always hold
1. Every key sequence starts at home and uses only moves that were actually recorded. A fault's
   sequence ends with the move that shows the fault. The exception is a recording that fits both a
   correct app and a faulty one, or that fits two faulty apps: short keys stay, so if a reused number,
   a reused label or a wrong move goes unnoticed, or a wrong move is put on a neighbor, a shortcut
   may make a move that was never recorded.
2. A key that was never tried is called untested, and never broken. A key that was tried is never
   called untested.
3. Two elements stay distinct when their recorded behavior differs, even if they have the same label.
4. No recorded move that goes against the design is left out of the report. The exception is a
   recording that fits both a correct app and a faulty one, where the correct one is believed.
5. An app that follows its design gets no faults, however its elements are numbered and however few
   labels were recorded. The exception is a recording that fits both a correct app and a faulty one,
   where the faulty one is believed. Its wrong moves then come with a doubt.
6. A wrong move doesn't turn the correct presses after it into faults, where they show which element
   it landed on. That move is reported, what follows is named, and those presses count as tested.
7. The exit code is 0 only if the report has no fault and no doubt.
8. A session is refused for where it began only if its `start` line has a label.
9. Titles give no fault or doubt to a correct app whose films keep their places, even with one film
   in two rows.
10. An app that remembers as designed gets no faults, with only rule 5's exception.
11. Every key sequence sets up the memory that it relies on, by recorded moves alone, with only rule
    1's exception, which here too covers a recording that fits two faulty apps. It starts with nothing
    remembered, and uses a move to a group only where the design then expects the same member as at a
    recorded press of that move.
12. A group whose memory was never tried is called untested, and one whose memory was tried never is.
13. If a group was only ever seen to go wrong after a visit, the fault's keys make the visits of the
    press that they repeat.
14. An ignored key is never listed as untested, and never counted among the moves.
15. A design with no `ignore` line gets the report that it got before keys could be ignored, as fast.

## Other rules
- If a recording fits both a correct app and a faulty one, the faulty one is believed if it has only
  wrong moves, they happened every time, and they're no more than the reused numbers, labels and
  titles that they do away with. A label counts once for each move that led to it. If they didn't
  happen every time, there's a doubt but no fault. There isn't even a doubt if it takes an extra
  stop, or more wrong moves than that.
- A doubt between a wrong move and a correct app names the first press that would be a wrong move.
- A move to a group should go to the member that last had the highlight in that session, however it
  got there, or else to the first. A dialog's groups forget when it closes.
- Presses that expected different members aren't a difference in behavior. If one key went wrongly
  to one element, that's one fault, which names the member that was expected at its first `seen`.
- An extra stop changes no memory, but a way back that lands on one has still closed its dialog. If
  one got in the way of a move to a group, the keys on it rely on the same member as that move.
- A group that forgets is as easy to believe as one wrong move, though each key that enters it is a
  fault of its own.
- Keys that have to make visits make no other one after the member, since that might make the app
  forget. They may make them in any order, and from any element. If they pass through another fault
  that was only seen after a visit, they make its visits too.
- Whether a fault has visits doesn't change which press is its first `seen`.
- A detour stays in a sequence if it's the only known way to an element that was renumbered, or that
  acted differently in two sessions. Where a sequence has to be a session's own keys, only detours
  from home back to home are left out.
- Titles count for a move to a group as for a way back, with the expected member as the opener.
- If a recording fits both one extra stop and one wrong move, it's the wrong move, so long as a key
  was pressed after it. A real extra stop can then be misreported.
- A number means nothing outside its session. It holds while the highlight stays on one screen, and
  an element may have a new one at the next visit, even one that another element had. An app gets
  false faults if it renumbers a screen that's in use, or gives two of its elements one number.
- A screen closes every dialog. So a player that's designed as a `screen`, and returns to the dialog
  that started it, becomes that dialog's opener, and a correct Back to the tile is a false fault.
- A key that the design leaves out should leave the highlight where it is.
- An element without a designed label may show any text. A label that the design gives is still
  taken for the element that has it, unless a film of that name explains the recordings better.
- A title that points a way back to another element counts whatever number comes with it, even the
  opener's own. It may be recorded on another line with the same number. A way back that shows no
  such title is taken to have gone wrong as the key's others did, if that fits.
- If the app has another fault, a way back that a number or a title calls wrong is a wrong move with
  no doubt, even if the key also went right, unless that takes more faults besides.
- A label is compared exactly, and an empty one counts as none. An element with the wrong text is
  reported as an extra stop.
- A number is compared as it's written, so `07` isn't `7`.
- Each `screen` or `dialog` line begins a new one, even if its name was used before.
- A number that's seen with two labels in a session is two elements on the map. Both may be paired
  with one designed element that has no label, as a toggle is.
- Two numbers that existed at the same time are never paired with the same element. Two that didn't
  may be, even if they acted differently, and are then listed on separate lines.
- A stop that has an element's label is an extra stop if no designed move led to it, it has a number
  of its own, and a key went wrong on it that went right on that element. Otherwise that element
  may be blamed for its keys.
- A new stop that the design doesn't account for is an extra stop if no key was pressed on it and
  its label isn't in the design.
- A key that went wrong only some of the time is a wrong move too, but one that always did is
  preferred if it explains as much.
- The keys on an extra stop aren't judged. The way back from a dialog that one opened is a wrong move
  only if it stays put, and that entry has no `expected`.
- An extra stop is reported once for each designed move that led to it, and the total counts those
  reports. A sighting without a label takes the first one that the same move led to. One that no
  designed move led to is reported once.
- A key in a dialog counts as tested once it was pressed there from any opener, even an extra stop.
- A fault whose sequence has a key that also led elsewhere says how to replay its whole session.
  Extra stops with different labels count as different places.
- If a `start` line has no label, and its number later has one that home can't, the recordings get
  the faults that they would with home's label on each `start` line. Where that changes what's found,
  home is listed with that label. No other recording is matched twice like this, so leaving the label
  out can still change which of several explanations is reported.
- A recording with a key that's neither the design's nor ignored is refused.
- The number and label on an ignored key's line say nothing about any element. If that key did move
  the highlight, the next press is still judged from where it was before.
- Where a fault says to repeat so many keys of its session, ignored presses aren't counted.
