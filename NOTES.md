# Notes

## Open questions about the spec
Each has an answer for now, which the owner may want to change.

- **How do two marks become one?** They're averaged, however far apart they are. There's no third
  marking.
- **What is the range before any disagreement has been seen?** As wide as a second marker could make
  it. No answer is marked twice only to gather data.
- **When does a placement become final?** Ranges move as more disagreement is seen, so a student who
  is settled today may not be tomorrow. The head teacher therefore finalizes a whole exam at once.
- **Is an answer outside the best combination "counted"?** Not in the total, but it's marked again
  if it could displace one that is, and so change the class.
- **What is an answer?** Text: a transcript, or a link to a scan. Whoever uploads it has to leave
  the student's name out.

## Rules that must always hold
1. My total is the best that the paper's choice rules allow, and no answer counts twice.
2. My placement isn't final while my range crosses a boundary and an answer awaits second marking.
   Once it's final, it never changes.
3. A second marker never sees the first mark, and is never the first marker.
4. A marker never learns whose answer they're marking.
5. A second marking is only handed out if it could change a student's class.
6. No two markers hold the same answer, and a mark that was accepted is never lost or changed.
