# Reviews

## 2027-01-09, at cecae77
**No bug found.**

### What was tried
All of it went through the built server.
- 193 random exams against a separate model that tries every combination of the choice rule. They
  mixed marks, hand-backs, rulings, adjustments, withdrawals, corrections, reused numbers and kills.
  Placements, scripts, margins, the queue's order, harshness and suggestions all matched.
- Ten markers and three callers making corrections and adjustments at once, on 4,000 scripts,
  through 20 kills with retries. Each of 20,090 accepted marks was there once, with its own script.
- Data from the builds at ff6d035 and 4106ca4, with a final exam and a held claim, then corrected.
- Strangers and markers on the head teacher's routes, repeated keys, odd text, numbers and cursors,
  and the edges of the limits on answers, marks, rules and scripts.
- Data behind a link, which works. A journal cut short and a second server on the same data are
  both refused at the start.
- 20,000 scripts of 6 questions marked to the end by up to 100 markers, and 20,000 of 50.

A claim's 30 minutes running out was only read, and not tried.

### Gaps for the owner to decide
Each was seen, and each follows from README.md or NOTES.md. The worst come first.

1. **A wrong roll number can't be mended once the exam is final.** Enter K-110, mark it 7 and 6, and
   finalize. Correcting it to K-101 gets 409 `exam_final`, for good. The ticket expects the mistake
   to show when a student looks for their result, which may well be after that.
2. **A marked script can't be completed or removed.** Enter K-1 with question 2's page left out, and
   mark question 1. A ruling on question 2 gets 400, and withdrawing gets 409, so it scores 0. The
   way round is to correct K-1 to a spare number and enter it again, but the spare then stays in the
   placements as a student.
3. **Sending a script again after its correction enters it twice.** Correct K-110 to K-101, and
   repeat the upload with no `Idempotency-Key`. What got 409 before now gets 201, and the real K-110
   is refused again. If the copy is marked before anyone notices, gap 2 applies.
4. **A slip in a second mark decides a class, and nothing points it out.** With a boundary at 6,
   marks of 10 and 1 (meant as 10) settle the student below it with 5.5, and the exam finalizes.
5. **Easy agreement can stop all checking.** After 19 answers that Asha and Bela both gave 10, their
   margins are 0. Asha's lone 5.5 is then settled half a mark below the boundary, with a range of
   5.5 to 5.5. Nothing more of theirs is marked twice, so their own marking can't widen the margin.
6. **A second marker can sometimes work out the first mark.** On one question out of 10 with a
   boundary at 10, a first mark of 10 is handed out again and 9.5 isn't. They'd have to know the
   boundary, and that they're second.
7. **A former head teacher keeps full access.** After a start with a new HEAD_NAME, the old one still
   logs in, sets exams and reads placements. Dismissing them gets 404.
8. **A correction during paging can drop a student from a list.** With B, C and D, read a page of
   two, and correct D to A. The next page is empty, and nothing says that one was missed.
9. **The costliest rule is slower than README.md's figures.** With 20,000 scripts, nearly all in doubt,
   and the best 1 of 50 questions that are each named twice, the progress report took 20 seconds.
   With 100 markers claiming without a pause, claims took up to 30, and after an adjustment two in
   three got 503. No real paper is likely to have that rule.

## 2027-01-09, at 330ccf2
**No bug found.** This looked where the review above didn't.

### What was tried
All of it went through the built server.
- Claims that really ran out, with a kill on the way. A mark 15 seconds before the end is taken, and
  a late one gets 404. Renewing works, and so do reclaiming, withdrawing, ruling, correcting,
  adjusting, dismissing and finalizing once a claim has lapsed.
- 40 exams in which marks, hand-backs, withdrawals, rulings, dismissals and finalizing all raced,
  with some markers calling twice at once. Each of 9,976 accepted marks and 628 rulings was there
  once, no final placement changed, and nothing got a 5xx.
- Markers' names and passwords, including Hindi ones, password changes while holding a claim, and a
  HEAD_NAME that a marker already has. Repeated JSON keys, deep rules, odd boundaries, and a cursor
  from another list.
- The files of students' texts cut short, removed or with a bit flipped. The server refuses to start,
  or gives 500 for the one damaged script, and never shows a wrong text. With a limit on file size
  in place of a full disk, writes get 507 and nothing accepted is lost. Eight copies of the data that
  were made during uploads all opened. When the folder was swapped under a running server, it took
  seven more scripts and then refused writes, and the copy that was swapped in wouldn't open.
- One store taken through the builds at dcf1e97 and 55b3ab2 to this one, with a final exam, a ruling,
  a held claim and handed-back answers. The older build refuses the newer data, and leaves it whole.
- Handing back all 20,000 answers to a question, which kept their order through kills. 50 questions
  out of 200 with 100 classes, 1,500 scripts, 60 markers and 3,000 adjustments. No claim took half a
  second.
- Simulated markers whose true bias was known, to see whether the markers report finds it.

### More gaps for the owner to decide
Each was seen, and each follows from README.md, NOTES.md or a ticket. The worst come first.

10. **The markers report can call a harsh marker lenient, and suggest adjusting a fair one.** It only
    compares answers that were marked twice, and those are chosen by their first mark. So near a high
    boundary, a first marker is judged on the marks that they happened to give high.
    - On one question out of 10 with a boundary at 9, Asha gives 8 to 100 answers that Bela and Chand
      would give 6, and 6 to 100 that they would give 8. Nobody is harsher, but only her 8s are marked
      again. Her harshness is -20.0, theirs is 20.0, and the suggestion is Asha by -2.
    - With 1,000 students averaging 5, a boundary at 8 and marks that scatter by 1.5, a first marker
      who was half a mark *harsh* was listed as the most lenient in five runs of five. Each time, the
      suggestion was to lower her marks further.
    - It's milder on best four of six, where a fair first marker showed about -2.5, and fair second
      markers were sometimes named in suggestions.

    Following a fair marker's suggestion usually misplaced fewer students, since it pulls chance high
    marks down. The harm is in what the head teacher is told about a person. README.md doesn't warn
    of it.
11. **A marker who gives 0 to everything may never be checked, and can't be adjusted.** On one question
    out of 10 with a boundary at 6, give 0 to all 100 answers. All are settled, none is handed out
    again, and the exam finalizes. The marker has no harshness, which lists them last. Dismissing or
    adjusting them changes nothing, so the only cure is a ruling on each answer.
12. **A mistyped boundary or rule can't be mended.** Set Fast from 0.6 in place of 6, and a 4 is
    settled in Fast. The only way out is a new exam, with every answer marked again. The wrong exam
    can't be removed, so it stays in the markers' list.
13. **An ordinary rule with three sections is refused.** Take three sections of five questions, and
    "any six, with at least one from each". Written as README.md shows, that names questions 150
    times, and gets 400, since the limit is 100. So does "any nine, with at least two from each".
14. **One person can give an answer both marks, with nobody meaning them to.** A forgotten password
    or a mistaken dismissal needs a new account. Esha gave an answer 6, and her new account was handed
    it as a second marking, which settled it. Her old name can't be used again either.
15. **A ruling on the wrong student can't be taken back.** Rule on an unmarked answer by mistake, and
    no marker is ever handed it, and its script can't be withdrawn. The head teacher has to mark it
    by another ruling, knowing whose it is.
16. **Finalizing too early shuts out the remaining scripts for good.** With one blank script entered,
    finalizing gets 204, and the next script gets 409 `exam_final`.
