# Notes

## Open questions about the spec
None.

## Rules that must always hold
1. A student's total is the best that the paper's choice rules allow, and no answer counts twice.
2. A placement isn't final while its range crosses a boundary and an answer awaits second marking.
   Nor is it settled on one marker's mark while the disagreement seen in that marker could change
   its class.
3. A final placement never changes.
4. Given the same marks and rulings, a placement depends only on the adjustments in force, and not
   on when they were made or what came before them. Nobody sees one half applied, even after a
   crash. A dispute changes no placement.
5. Nothing that happens in one exam changes another's margins or placements.
6. No two scripts of an exam share a roll number. Correcting one never loses or doubles a script,
   even after a crash, and its total, range and class go with it.
7. A mark or a ruling is never above what its own question is worth, and one that was accepted is
   never lost or changed. A paper or a student's text is never edited.
8. A second marking is only handed out if it could change a student's class.
9. A second marker is never the first marker, even one who has been restored, and never sees the
   first mark. No reply to them depends on it, except in which answer they're handed, if any, and in
   when the exam becomes final.
10. A marker never learns whose answer they're marking, and is never shown a class, a ruling or an
    adjustment.
11. No two markers hold the same answer. A marker keeps theirs until they mark it or hand it back,
    their time runs out, they're dismissed, or it's withdrawn, ruled on or finalized.
12. An answer that was handed back stays at the back, whatever happens to other scripts.
13. Only the head teacher rules on an answer, adds one, corrects a roll number, reads disputes, or
    adjusts or restores a marker. Once a start has named a head teacher, no other has any access.

## Other rules that a user would notice
README.md gives the main ones.

### Papers and scripts
- An exam has up to 20,000 scripts, 50 questions and 100 classes, and a rule is up to 6 groups deep.
  An answer is up to 20,000 bytes, and the reason for a ruling or an adjustment up to 500.
- A roll number or a question's label is 1 to 64 letters, digits, hyphens or underscores, and case
  matters.
- An answer is text: a transcript, or a link to a scan. Whoever uploads it has to leave the
  student's name out.
- A missing or blank answer scores 0 and is never marked, unless it's added later.
- An answer that was added can't be replaced, which gets 409, or taken back except by withdrawing
  its script. Until it has a mark or a ruling, none of that student's second markings is handed out.
- Only a script's first and present roll numbers are kept, and a marker can't tell that one was
  corrected. In a final exam a correction gets 409 `exam_final`, unless it's to the number that the
  script has, which gets 204.
- A ruling or an added answer for a question that the paper doesn't have gets 400.

### Totals and placements
- Marks are whole or half, and a question is worth up to 200. Averages and totals aren't rounded.
- Two marks are averaged, however far apart they are. There's no third marking.
- Every answer is marked once, since any could be among the best. One outside the best combination
  is marked again if it could displace one that counts, and so change the class.
- A total exactly on a boundary joins the higher class. The lowest class starts from 0, and classes
  have no limit on seats.
- A student who is settled today may not be tomorrow, since ranges move as more disagreement is
  seen. So finalizing takes the whole exam, and doing it again changes nothing.
- An exam that was finalized before markers had their own margins keeps the ranges that it had then.

### Claims
- Any marker may mark any question. They hold one answer at a time, for 30 minutes. Claiming the
  same question again returns that answer and restarts the time. A late mark is refused with 404.
- On each question, first markings come before second ones, and in a random order of that question's
  own.
- An answer that's handed back goes behind all of its question's others, for every marker, until it
  gets its next mark or a ruling. One whose claim runs out keeps its place.
- A marker may hand back any number of answers, and the head teacher isn't told.
- A second marking that was already claimed is accepted even if it's no longer needed, unless the
  answer has been ruled on or the exam finalized.

### Reports and adjustments
- Each answer is tried for a dispute by itself. So two slips that only change a class together
  aren't listed, and nor is a slip in an answer's only mark. A final exam still lists its disputes.
- Placements and disputes are listed by roll number, and a student's disputes in the paper's order.
- Harshness is relative, so someone who was mostly paired with a lenient marker looks harsher than
  they are. Markers who are equally harsh are listed by name, and those with no harshness come last.
- `one_sided` goes by all of a marker's compared answers in the exam. So someone who is always first
  on one question, and always second on another, may not have it.
- An answer's two marks still count once it's ruled on: in `one_sided`, in shortfalls, where they're
  adjusted like any others, and as marked twice in the progress report.
- A pair isn't left out of a shortfall because a mark was adjusted to 0. A shortfall is shown to two
  places, with a tie going to the even one. A suggestion goes by the exact figure, and rounds a tie
  toward 0.
- An adjustment that repeats the one in force, or lifts one that was never made, is still listed.
  The head teacher's own id isn't a marker's, so adjusting it gets 404.

### Accounts
- The head teacher sees every mark, and so can't mark. An exam therefore needs two markers, or a
  ruling wherever a second marking is awaited.
- The head teacher creates and restores the markers' accounts, and is trusted not to use one, or to
  give one person two. Two can't be merged.
- A dismissed marker's marks still count. Restoring them doesn't bring back the claim that the
  dismissal ended, and restoring never gives a claim more time.
- HEAD_NAME finds an account as a login does, ignoring case and any spaces around it. A head teacher
  who is let back in has to log in again, and one who is shut out keeps their name, so no marker can
  have it. There's no reset for a head teacher's password: start with a new name.
