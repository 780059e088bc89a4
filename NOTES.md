# Notes

## Open questions about the spec
- **How unstable are the numbers?** We take it that a number means nothing outside its session, that
  it holds while the highlight stays on one screen, and that an element may have a new one when its
  screen is next visited. An app that renumbers a screen while it's in use gets false faults.
- **What does a key do if the design leaves it out?** We take it that the highlight should stay put.
- **Where does a session begin?** We take it that each begins on the home element, and refuse one
  whose first label says otherwise.

## Rules that must always hold
1. Every key sequence starts at home and uses only moves that were actually recorded. A fault's
   sequence ends with the move that shows the fault.
2. A key that was never tried is called untested, and never broken. A key that was tried is never
   called untested.
3. Two elements stay distinct when their recorded behavior differs, even if they have the same label.
4. No recorded move that goes against the design is left out of the report.
5. An app that follows its design gets no faults, however its elements are numbered and however few
   labels were recorded.
