# Notes

## Open questions about the spec
None.

## Rules that must always hold
1. A student's total is the best that the paper's choice rules allow, and no answer counts twice.
2. A placement isn't final while its range crosses a boundary and an answer awaits second marking.
   Nor is it settled on one marker's mark while the disagreement seen in that marker could change
   its class.
3. A final placement never changes.
4. Given the same marks and rulings, a placement depends only on the adjustments in force, and not on
   when they were made or what came before them. Nobody sees one half applied, even after a crash.
   A dispute changes no placement.
5. Nothing that happens in one exam changes another's margins or placements.
6. No two scripts of an exam share a roll number. Correcting one never loses or doubles a script,
   even after a crash, and its total, range and class go with it.
7. A mark or a ruling is never above what its own question is worth, and one that was accepted is
   never lost or changed. A paper or a student's text is never edited.
8. A second marking is only handed out if it could change a student's class.
9. A second marker is never the first marker, even one who has been restored, and never sees the
   first mark. No reply to them depends on it, except in which answer they're handed, if any, and in
   when the exam becomes final.
10. A marker never learns whose answer they're marking, and is never shown a class, a ruling or an
    adjustment.
11. No two markers hold the same answer. A marker keeps theirs until they mark it or hand it back,
    their time runs out, they're dismissed, or it's withdrawn, ruled on or finalized.
12. An answer that was handed back stays at the back, whatever happens to other scripts.
13. Only the head teacher rules on an answer, adds one, corrects a roll number, reads disputes, or
    adjusts or restores a marker. Once a start has named a head teacher, no other has any access.

## Other rules that a user would notice
- Marks are whole or half, and a question is worth up to 200. Averages and totals aren't rounded.
- Two marks are averaged, however far apart they are. There's no third marking.
- Each answer is tried for a dispute by itself. So two slips that only change a class together
  aren't listed, and nor is a slip in an answer's only mark. A final exam still lists its disputes.
- Before any disagreement has been seen, a range is as wide as a second marker could make it. No
  answer is marked twice only to gather data.
- An answer outside the best combination isn't in the total, but it's marked again if it could
  displace one that is, and so change the class.
- A student who is settled today may not be tomorrow, since ranges move as more disagreement is
  seen. So finalizing takes the whole exam. It can't be undone, even if scripts are still to come,
  and doing it again changes nothing.
- An exam that was finalized before markers had their own margins keeps the ranges that it had then.
- A total exactly on a boundary joins the higher class. The lowest class starts from 0, and classes
  have no limit on seats.
- An answer is text: a transcript, or a link to a scan. Whoever uploads it has to leave the
  student's name out.
- A missing or blank answer scores 0 and is never marked, unless it's added later. Answers beyond
  what the rule counts are all marked once, since any of them could be among the best.
- An answer that was added can't be replaced or taken back, except by withdrawing its script. Until
  it has a mark or a ruling, none of that student's second markings is handed out.
- A paper can't be edited. A script can be withdrawn until it has a mark or a ruling.
- A ruling on a question that the paper doesn't have gets 400. An answer with two marks still counts
  as marked twice in the progress report once it's ruled on.
- A marker holds one answer at a time, for 30 minutes. Claiming the same question again returns that
  answer and restarts the time. A late mark is refused with 404.
- On each question, first markings come before second ones, and in a random order of that question's
  own. A claim doesn't say which it is.
- Second markings go nearest to a boundary first on every question. None is added to hide what that
  gives away.
- An answer that's handed back goes behind all of its question's others, for every marker, until it
  gets its next mark or a ruling. One whose claim runs out keeps its place.
- A marker may hand back any number of answers, and the head teacher isn't told.
- A second marking that was already claimed is accepted even if it's no longer needed, unless the
  answer has been ruled on or the exam finalized.
- The head teacher sees every mark, and so can't mark. An exam therefore needs two markers, or a
  ruling wherever a second marking is awaited. The head teacher does create and restore the
  markers' accounts, and is trusted not to use one, or to give one person two. Two can't be merged.
- A dismissal ends a marker's claim, and restoring them doesn't bring it back. Nor does restoring
  give a claim more time.
- HEAD_NAME finds an account as a login does, ignoring case and any spaces around it. A head teacher
  who is let back in has to log in again, and one who is shut out keeps their name, so no marker can
  have it. There's no reset for a head teacher's password: start with a new name.
- Any marker may mark any question. A dismissed marker's marks still count.
- Harshness is relative, so someone who was mostly paired with a lenient marker looks harsher than
  they are.
- `one_sided` goes by all of a marker's compared answers in the exam, including any that were ruled
  on. So someone who is always first on one question, and always second on another, may not have it.
- An adjustment that repeats the one in force, or lifts one that was never made, is still listed.
  The head teacher's own id isn't a marker's, so adjusting it gets 404.
- A pair is left out of a shortfall if either marker gave 0, but not if a mark was only adjusted
  to 0. The pair of an answer that has been ruled on is adjusted, and counts, like any other.
- A correction ends no claim and moves no answer in the queue, so a marker can't tell that it
  happened. Only a script's first and present numbers are kept, and not those in between.
- A roll number can't be corrected once its exam is final, and gets 409 `exam_final`. Correcting a
  script to the number that it has gets 204 even then, since nothing changes.
- A script that's corrected while the placements are being paged through may be on two pages or none.
- A roll number or a question's label is 1 to 64 letters, digits, hyphens or underscores, and case
  matters.
- An exam has up to 20,000 scripts, 50 questions and 100 classes, and an answer up to 20,000 bytes.
  A rule is up to 6 groups deep, and names questions up to 100 times.
