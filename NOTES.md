# Notes

## Open questions about the spec
Each has an answer for now, which the owner may want to change.

- **Should every marker be checked before an exam is final?** They aren't. A margin comes from
  whoever has been compared so far, and applies to everyone. If the first 19 pairs agree it's 0, and
  that question is never marked twice again. A harsh marker who joins then can put students in the
  wrong class for good, and the only sign is `compared: 0`. The alternative is to mark some of each
  marker's answers twice, which spends second markings on students who seem settled.
- **Who mends a mistake?** Nobody can. A mark of 1 that was meant as 10 stands, and so does an
  unreadable answer once its script has any mark. That answer stops the exam from being finalized
  until someone gives it a mark. Finalizing can't be undone either, even if scripts are still to
  come. The alternative is to let the head teacher void a mark or replace a text.
- **How much may the queue give away about a first mark?** Being handed a second marking shows that
  the student is near a boundary, which on a one-question paper can fix the first mark exactly.
  README.md says what can be learned. Hiding it would take second markings that aren't needed, so
  there are none. Markers are also shown the boundaries with the paper, which they don't need.
- **May a marker skip answers freely?** Yes, so that one that can't be marked holds up no other. But
  a marker can then leaf through a question for an answer that they recognize, and the head teacher
  isn't told. The alternative is a limit, or a report of who handed back what.
- **May second markings link a student's answers?** They go nearest to a boundary first on every
  question, so the same students tend to come up in the same order. A random order would hide that,
  but wouldn't settle the closest cases first.
- **What if a password is lost?** There's no reset. A marker needs a new account, which could be
  handed their own first markings. A new HEAD_NAME adds a head teacher, and the old one can't be
  removed.
- **How do two marks become one?** They're averaged, however far apart they are. There's no third
  marking.
- **What is the range before any disagreement has been seen?** As wide as a second marker could make
  it. No answer is marked twice only to gather data.
- **When does a placement become final?** Ranges move as more disagreement is seen, so a student who
  is settled today may not be tomorrow. The head teacher therefore finalizes a whole exam at once.
- **Is an answer outside the best combination "counted"?** Not in the total, but it's marked again
  if it could displace one that is, and so change the class.
- **What is an answer?** Text: a transcript, or a link to a scan. Whoever uploads it has to leave
  the student's name out.

## Rules that must always hold
1. My total is the best that the paper's choice rules allow, and no answer counts twice.
2. My placement isn't final while my range crosses a boundary and an answer awaits second marking.
   Once it's final, it never changes.
3. A second marker never sees the first mark, and is never the first marker. No reply to them depends
   on it, except in which answer they're handed, if any, and in when the exam becomes final.
4. A marker never learns whose answer they're marking.
5. A second marking is only handed out if it could change a student's class.
6. No two markers hold the same answer, and a mark that was accepted is never lost or changed.
7. A mark is never above what its own question is worth, and a paper or a student's text is never
   edited.
8. Nothing that happens in one exam changes another's margins or placements.

## Other rules that a user would notice
- Marks are whole or half, and a question is worth up to 200. Averages and totals aren't rounded.
- A total exactly on a boundary joins the higher class. The lowest class starts from 0, and classes
  have no limit on seats.
- A missing or blank answer scores 0 and is never marked. Answers beyond what the rule counts are
  all marked once, since any of them could be among the best.
- A paper can't be edited. A script can be withdrawn until it has a mark, and a mark can't be
  corrected.
- A marker holds one answer at a time, for 30 minutes. Claiming the same question again returns that
  answer and restarts the time. A late mark is refused with 404.
- On each question, first markings come before second ones, and in a random order of that question's
  own. A claim doesn't say which it is.
- An answer that's handed back goes behind all of its question's others, for every marker, until it
  gets its next mark. One whose claim runs out keeps its place.
- A second marking that was already claimed is accepted even if it's no longer needed, unless the
  exam has been finalized.
- The head teacher sees every mark, and so can't mark. An exam therefore needs two markers. The head
  teacher does create the markers' accounts, and is trusted not to use one, or to give one person two.
- Any marker may mark any question. A dismissed marker's marks still count.
- Marks aren't adjusted for harshness. Harshness is relative, so someone who was mostly paired with a
  lenient marker looks harsher than they are.
- A roll number or a question's label is 1 to 64 letters, digits, hyphens or underscores, and case
  matters.
- An exam has up to 20,000 scripts, 50 questions and 100 classes, and an answer up to 20,000 bytes.
  A rule is up to 6 groups deep, and names questions up to 100 times.
