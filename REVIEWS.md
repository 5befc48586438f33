# Reviews

## 2027-01-09, at cecae77
**No bug found.**

### What was tried
All of it went through the built server.
- 193 random exams against a separate model that tries every combination of the choice rule. They
  mixed marks, hand-backs, rulings, adjustments, withdrawals, corrections, reused numbers and kills.
  Placements, scripts, margins, the queue's order, harshness and suggestions all matched.
- Ten markers and three callers making corrections and adjustments at once, on 4,000 scripts,
  through 20 kills with retries. Each of 20,090 accepted marks was there once, with its own script.
- Data from the builds at ff6d035 and 4106ca4, with a final exam and a held claim, then corrected.
- Strangers and markers on the head teacher's routes, repeated keys, odd text, numbers and cursors,
  and the edges of the limits on answers, marks, rules and scripts.
- Data behind a link, which works. A journal cut short and a second server on the same data are
  both refused at the start.
- 20,000 scripts of 6 questions marked to the end by up to 100 markers, and 20,000 of 50.

A claim's 30 minutes running out was only read, and not tried.

### Gaps for the owner to decide
Each was seen, and each follows from README.md or NOTES.md. The worst come first.

1. **A wrong roll number can't be mended once the exam is final.** Enter K-110, mark it 7 and 6, and
   finalize. Correcting it to K-101 gets 409 `exam_final`, for good. The ticket expects the mistake
   to show when a student looks for their result, which may well be after that.
2. **A marked script can't be completed or removed.** Enter K-1 with question 2's page left out, and
   mark question 1. A ruling on question 2 gets 400, and withdrawing gets 409, so it scores 0. The
   way round is to correct K-1 to a spare number and enter it again, but the spare then stays in the
   placements as a student.
3. **Sending a script again after its correction enters it twice.** Correct K-110 to K-101, and
   repeat the upload with no `Idempotency-Key`. What got 409 before now gets 201, and the real K-110
   is refused again. If the copy is marked before anyone notices, gap 2 applies.
4. **A slip in a second mark decides a class, and nothing points it out.** With a boundary at 6,
   marks of 10 and 1 (meant as 10) settle the student below it with 5.5, and the exam finalizes.
5. **Easy agreement can stop all checking.** After 19 answers that Asha and Bela both gave 10, their
   margins are 0. Asha's lone 5.5 is then settled half a mark below the boundary, with a range of
   5.5 to 5.5. Nothing more of theirs is marked twice, so their own marking can't widen the margin.
6. **A second marker can sometimes work out the first mark.** On one question out of 10 with a
   boundary at 10, a first mark of 10 is handed out again and 9.5 isn't. They'd have to know the
   boundary, and that they're second.
7. **A former head teacher keeps full access.** After a start with a new HEAD_NAME, the old one still
   logs in, sets exams and reads placements. Dismissing them gets 404.
8. **A correction during paging can drop a student from a list.** With B, C and D, read a page of
   two, and correct D to A. The next page is empty, and nothing says that one was missed.
9. **The costliest rule is slower than README.md's figures.** With 20,000 scripts, nearly all in doubt,
   and the best 1 of 50 questions that are each named twice, the progress report took 20 seconds.
   With 100 markers claiming without a pause, claims took up to 30, and after an adjustment two in
   three got 503. No real paper is likely to have that rule.
