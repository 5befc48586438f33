# Marks Worth a Second Look

An HTTP service for marking written exams. Markers claim anonymous answers to one question at a
time. The service totals each student under the paper's choice rule, puts a range around the total,
and orders second markings only where they could change the student's class. The head teacher gets
the placements and each marker's tendency toward harshness. They can mend a mark by ruling on it,
correct a harsh or lenient marker by adjusting all of their marks on a question, add a page that was
left out, and correct a roll number that was mistyped.

## Running it

    stet build
    HEAD_NAME=head HEAD_PASSWORD='a long password' tmp/main

It listens on 127.0.0.1:8080 and keeps its data in data/. HOST, PORT and DATA change those. The head
teacher's account is made at the first start.

To change the head teacher, start with a new HEAD_NAME and HEAD_PASSWORD. Every other head teacher is
then shut out: their tokens get 401 and their login gets 403, but what they did stands. Starting with
their name again lets them back in, by their old password. Any other start changes nobody's access,
as when HEAD_NAME is unset or a marker's. If a new head teacher can't be added, for want of a good
password or a working disk, the log says so and the old one stays, so check that the new one can log in.

In another shell:

```sh
call() { curl -s -H "Authorization: Bearer $1" -H 'Content-Type: application/json' "127.0.0.1:8080$2" "${@:3}"; }
field() { python3 -c "import json, sys; print(json.load(sys.stdin)['$1'])"; }
log_in() { curl -s 127.0.0.1:8080/login -d "name=$1" -d 'password=a long password' | field token; }

head=$(log_in head)
exam=/exams/$(call $head /exams -d '{
  "title": "Physics",
  "questions": [{"label": "1", "out_of": 10}, {"label": "2", "out_of": 10}],
  "rule": {"best": 1, "questions": ["1", "2"]},
  "classes": [{"name": "Steady", "from": 0}, {"name": "Fast", "from": 6}]}' | field id)
call $head $exam/scripts -d '{"student": "K-101", "answers": {"1": "F = ma, so a = 2 m/s²"}}'

# Asha's mark is near the boundary, so Bela is given the same answer.
for turn in asha:6.5 bela:5; do
  call $head /markers -d "{\"name\": \"${turn%:*}\", \"password\": \"a long password\"}"
  marker=$(log_in ${turn%:*})
  claim=$(call $marker $exam/questions/1/claims -X POST | field id)
  call $marker /claims/$claim/mark -d "{\"mark\": ${turn#*:}}"
done

call $head $exam/disputes     # none, or they'd be ruled on first
call $head $exam/finalize -X POST
call $head $exam/placements   # K-101 is final in Steady, with 5.75
call $head $exam/markers      # Bela's harshness is 15.0, and Asha's is -15.0
```

**Look at the disputes before you finalize.** They're the answers on which a slip, such as 1 typed
for 10, may have decided a class. Nothing else points them out, and they don't stop finalizing, after
which it's too late. Read each one's script, and rule on the answer if a mark is wrong.

To correct a marker, do this before finalizing:

1. Read the markers report's `suggestions`. A question has one at most.
2. Make those that you agree with. Each takes a reason. Be wary if the marker is `one_sided`.
3. Ask again, since correcting one marker changes how the others look.
4. Let the markers do any second markings that are now needed.

```sh
call $head $exam/markers | field suggestions   # [{'marker': 'm066…', 'question': '1', 'by': 2.0}]
call $head $exam/adjustments -d '{"marker": "m066…", "question": "1", "by": 2, "reason": "too harsh"}'
call $head $exam/markers | field suggestions   # []
```

When two markers only check each other, the marks can't say which of them is out. Their shortfalls
are equal and opposite, so nothing is suggested. Have a third marker check them both, or read some of
their answers and decide yourself.

If a marker forgets their password, or was dismissed by mistake, **restore them, and don't add them
again.** They're then the same marker, with the same marks and adjustments, and any answer that they
still hold. A second account would be handed their own first markings. Whoever knows the new password
can mark in their name, so have them change it.

## Routes

| Who | Route | What it does |
|-|-|-|
| Anyone | `POST /login` | Takes `name` and `password`, and gives a bearer `token` |
| Signed in | `POST /logout`, `PUT /password` | The second takes `old_password` and `new_password` |
| | `GET /exams`, `GET /exams/:exam` | Lists exams, newest first, and shows a paper. A marker's has no `classes` |
| Marker | `POST /exams/:exam/questions/:label/claims` | Gives an answer to mark, or 204 if there's none now |
| | `GET /claims/current` | Shows the answer that they hold |
| | `POST /claims/:id/mark`, `DELETE /claims/:id` | Gives it a `mark`, or hands it back to the end of the queue |
| Head teacher | `POST /markers`, `GET /markers`, `DELETE /markers/:id` | Adds, lists and dismisses markers |
| | `POST /markers/:id/restore` | Gives a marker a new `password`, ends their old logins and lifts any dismissal |
| | `POST /exams` | Sets an exam |
| | `POST /exams/:exam/scripts` | Enters one student's answers |
| | `GET`, `DELETE /exams/:exam/scripts/:student` | Shows a script with each `mark`, its `adjusted` mark, any rulings and `entered_as`, or withdraws it |
| | `POST /exams/:exam/scripts/:student/answers` | Adds an answer that was left out. Takes `question` and `text` |
| | `POST /exams/:exam/scripts/:student/renumber` | Corrects a roll number. Takes the right one as `student` |
| | `POST /exams/:exam/scripts/:student/rulings` | Rules on an answer. Takes `question`, `mark` and `reason` |
| | `POST`, `GET /exams/:exam/adjustments` | Adjusts a marker, or lists all that were made, oldest first. Takes `marker` (an id), `question`, `by` and `reason` |
| | `GET /exams/:exam/progress` | Shows each question's margin, and how many answers await a mark |
| | `GET /exams/:exam/placements` | Lists each student's status, class, total and range |
| | `GET /exams/:exam/disputes` | Lists each `student` who has disputed answers, with those `questions` |
| | `GET /exams/:exam/markers` | Lists the markers, harshest first, each with `one_sided` and their own `margins` and `shortfalls`, and gives `suggestions` |
| | `POST /exams/:exam/finalize` | Makes the placements final, or gives 409 if anyone isn't settled or there are no scripts |

Exams, placements, disputes and adjustments come in pages: pass `limit` (up to 1,000), and the last
reply's `next` as `from`. To retry a write safely, send an `Idempotency-Key` header. A claim needs
none.

## How it decides

**Choice rules.** A rule counts the `best` few of its `questions` and `groups`, and each group is
another rule. With no `best` they all count, and with no rule the whole paper does. This is best
four of six, where the sixth is either 6a or 6b:

    {"best": 4, "questions": ["1", "2", "3", "4", "5"], "groups": [{"best": 1, "questions": ["6a", "6b"]}]}

The options of a `"best": 1` may share questions. So for "five in all, with at least two from each
section", write the better of two groups: three from A with two from B, and two from A with three
from B.

**Ranges.** Each question has a *margin*, which is the gap between two markers that 19 in 20 second
marks are expected to stay within. It comes from that question's answers that have two marks, and
until there are 19 of those it's the question's full value. Each marker also has their *own margin*
on each question, which is worked out in the same way from just the pairs in which they gave either
mark. An answer with one mark uses the larger of its question's margin and its marker's own. Two
marks are averaged, so it could still move by half of that, and that span is its *estimate*. A
student's range runs from their total with every answer at its lowest to their total with every one
at its highest.

A margin only measures disagreement. Markers who share a mistake seem to agree, so their margins
narrow and the mistake stands.

**Second markings.** A student's status is `first_marking` until every answer has a mark or a
ruling, and then `second_marking` while their range crosses a boundary. Just enough of their answers
are queued to settle them if the second markers agree, and students nearest a boundary go first.
They're then `settled`, and `final` once the head teacher finalizes the exam. Each mark can change
what's needed, so a question that has run dry may have more work later.

**Rulings.** The head teacher can rule on any answer that a student attempted, until the exam is
final. Its latest ruling is then its score, with no range, whether it had no mark, one or two. It
awaits nothing and is never handed out again, and any claim on it ends. The markers' marks stay on
record, and still count toward margins and harshness. Rulings don't. A reason is up to 500 bytes.

**Disputes.** An answer is disputed when it has two marks and no ruling, its student has a total, its
adjusted marks are at least two fifths of the question's worth apart, and scoring it by one of them
alone gives a different class than by the other, with the student's other scores as they are. The
list is in the placements' order, and each student's questions are in the paper's. A dispute changes
no placement.

**Harshness** is how much less a marker gave than the other marker of the same answers, as a
percentage of what those answers were worth. It's negative for a lenient marker. `compared` says how
many answers it rests on. It goes by the marks as they were given.

A marker is `one_sided` if they gave the first mark in more than three quarters of their `compared`
answers, or in fewer than a quarter. **Their harshness, their shortfalls and any suggestion for them
may then mislead.** Answers are chosen for a second marking by their first mark. Near a high boundary,
those are mostly the ones that the first marker happened to mark high, so the second mark tends to be
lower. The first marker then looks lenient, even if they're harsh, and the second looks harsh. Near a
low boundary it's the other way round. So read some of their answers before you adjust them, and have
markers take turns at going first.

**Adjustments.** Until the exam is final, the head teacher can adjust any marker on any question,
`by` a whole or half mark that's no larger than the question's worth. That covers their marks there,
whether given earlier or later. The latest is in force and replaces the one before, so 0 lifts it.
The *adjusted mark* is the mark plus `by`, held between 0 and the question's worth. A mark of 0 stays
0, and a ruling is never adjusted. Adjusted marks take the place of marks in scores, totals, margins,
ranges, second markings and finalizing. So a good adjustment narrows the ranges, and a bad one puts
students back in doubt. No claim ends, and nothing is adjusted by itself.

**Suggestions.** A marker's `shortfall` on a question is the average of the other marker's adjusted
mark less their own, over the `pairs` in which neither gave 0. It's shown to two places, with a tie
going to the even one. Of the markers whose exact shortfall is 0.5 or more from 0, a suggestion
names the one for whom `pairs` times its square is largest. There's none if that's a tie, if they
have fewer than 19 pairs, or if the exam is final. Its `by` is the adjustment in force plus their
shortfall to the nearest half, with a tie going toward 0.

**Pages that were left out.** Until the exam is final, the head teacher can add an answer to any
question that a script has none for. All is then as if the script had come with it, so the student
goes back to `first_marking`. No claim ends. A question that already has an answer gets 409.

**Roll numbers.** Until the exam is final, the head teacher can correct a script's roll number,
whether or not it has marks or rulings. The script then goes by the new number, with all that it had,
and nothing is marked again. `entered_as` is the number that it was first entered under. The old
number is free at once, and one that's in use gets 409, so swap two scripts by way of a spare number.
A final placement never changes, so **have students check their roll numbers before finalizing.**

## What a marker can learn

A marker is never sent a mark, a ruling, an adjustment, a class, a roll number or another marker's
name. A second marking looks just like a first, and no refusal says anything of the marks. Marks,
rulings and adjustments reach a marker in three ways:

- **Whether they're handed an answer.** A second marking is only handed out if its student is in
  doubt. On one question out of 10 with a boundary at 6, while the margin is still 10, a claim gets
  200 if the first mark was 2 or more, and 204 if it was less.
- **The order of the answers.** Each second marking is for the nearest to a boundary of those that
  the marker could be given, apart from any that were handed back. That's so on every question, so
  the same students tend to come up in the same order, which can link one student's answers.
- **When their claim is ended.** Finalizing does that, and shows that every student is settled. A
  ruling on their answer also ends it, and looks the same as a withdrawal.

So a marker who can guess that they're second, and has learned the boundaries some other way, may
narrow the first mark down. On a short paper that can leave one value: with that boundary at 10,
only a first mark of 10 is handed out. How long a reply takes may also show that it's a second
marking, and nothing checks that. A marker may also skip freely, by handing answers back, and so can
leaf through a question for one that they recognize.

## What's checked

### Proved
Totals and placements:
- A placement's total is the best that the choice rule makes of the script's adjusted marks, and its
  class is the one whose boundaries hold it. An answer's latest ruling is its score, with no range.
- An adjusted mark is the stored mark plus what's in force for that exam, question and marker, held
  between 0 and the question's worth. A 0 or a ruling is never adjusted.
- No exam is set with a rule that could count an answer twice.
- A range runs from exactly the lowest to exactly the highest total that second marks could lead
  to, if each were within its own answer's margin and its question's worth.
- A student is shown as settled or final exactly when all of those totals are in one class, and so
  never while their range crosses a boundary.
- A margin is worked out from pairs of marks as "Ranges" says, and with fewer than 19 it's the
  question's worth. Only that exam's pairs on that question count, and for a marker's own margin,
  only theirs. That no pair is left out is only tested.
- Margins go by the adjustments in force now, and never by an earlier one or by a ruling.
- An answer with one mark has the larger of its question's margin and its marker's own. In an exam
  that was finalized before there were own margins, it has its question's.
- The check before finalizing passes exactly when every student of the exam is settled.
- An answer is found to be disputed exactly when its student has a total, it has two marks and no
  ruling, its adjusted marks are at least two fifths of its worth apart, and the student's class
  depends on where between them it's scored. Listing it under the right student is only tested.

Roll numbers:
- Looking up a roll number finds the script of that exam that goes by it now, if there is one.
- A correction is taken exactly when the script exists, its exam is open and the new number is free.
  That script alone then has the new number. A correction to its own number is always taken.
- A correction loses or adds no script, and changes nothing but that one's number. So its marks,
  rulings, texts, claims and places in the queue are as they were, and so are other exams.

Pages that were left out:
- An answer is added exactly when the script exists, its exam is open, and the paper has that
  question and the script has no answer to it. Refusing a blank or long text is only tested.
- It's saved as given, and awaits its first mark. No other answer's text, marks or rulings change, and
  nor does any other script, any claim, or the turn of an answer that was handed back.

Marking:
- A student who has all their first marks has a second marking ordered exactly when they aren't
  settled, and each one that's ordered could change their class.
- A marker is only handed an answer that has no mark, or that has one from someone else and could
  change its student's class. They may keep it after that stops being so.
- They're shown that answer's text, and its own question's label and worth.
- A mark for a claim that they hold, in an open exam, is taken exactly when it's within the question's
  worth, and is saved as given.
- After a mark or a ruling, the queue knows how far that student's total is from a boundary.
- A ruling is taken exactly when its exam is open, the student attempted the question and it's
  within the question's worth. It's saved as given, nobody then holds the answer, and it's never
  handed out.
- An adjustment of a marker is taken exactly when its exam is open and it's within the worth of one
  of its questions. It's then in force. Telling a marker's id from any other is only tested.
- A suggestion only names a marker who has at least 19 pairs and is out by half a mark or more. The
  change that it picks is within a quarter of a mark of their shortfall.
- A marker who claims, views, marks or hands back an answer gets the same reply whatever marks,
  rulings and adjustments are stored, except in which answer they're handed, if any. This is about
  one request at a time, so they can still see that a ruling or finalizing has ended their claim.
- The routes for scripts, rulings, adjustments and reports admit only the head teacher.

For every route, and checked again at every write:
- Only the head teacher sets exams, enters scripts, and adds answers, rulings and adjustments, and
  only a marker claims an answer.
- Only the head teacher changes a roll number, in an open exam, and with no other change to that
  script. A script's `entered_as` is its first number, and never changes.
- An adjustment comes into force exactly when it's added to the exam's list, and nothing on that
  list is edited or removed.
- Only an answer's holder adds a mark, in their own name. No account gives an answer both marks.
- No mark or ruling is changed or taken off a script. That a script which has one can't be withdrawn
  is only tested.
- A marker keeps their answer until they mark it or hand it back, their time runs out, they're
  dismissed, or it's withdrawn, ruled on or finalized. Each dismissal checks that it has disabled
  the account.
- Only its holder sends an answer to the back, and it keeps its turn there until it's marked, ruled
  on, withdrawn or handed back again.
- A script has an answer for each question, and no mark or ruling is above its question's worth.
- A paper or a student's text is never edited, and no script, mark, ruling or adjustment in a final
  exam changes.
- An exam with no scripts isn't finalized, and finalizing doesn't change which margins an exam uses.

The proofs start from the paper and the scripts as they're stored. That those are what the head
teacher sent is only tested. Apart from the last group, they cover the code that makes each
decision, and not the code that passes it a request or sends its answer. They trust the store's
tables and indexes, and say nothing of a request that panics.

The store also checks at every write that an answer has at most one holder, and that no two scripts
of an exam share a roll number.

### Only tested
- That handlers pass the right exam, script, margins and caller to the proved functions, and send
  what those return. src/model.tests marks, adds to, rules on, adjusts and renumbers two exams
  side by side, restoring markers as it goes. It compares the placements, margins, queue, disputes,
  harshness, `one_sided`, shortfalls and suggestions with a plain model.
- That the placements list each script once, under its present number and in that number's place,
  and that a script which is entered under a freed number gets nothing of the one that had it.
- Working out shortfalls, and that a suggestion names the marker who is furthest out, whenever there
  is one.
- That a marker who is always out by the same amount misplaces nobody, if they're checked by one
  who isn't.
- That a sound paper is accepted, with its rule and classes as written, and which answers are shown
  as counted.
- That each of a script's answers is stored under its own question, and that only a missing or blank
  one is taken as not attempted.
- That only the head teacher adds, lists, dismisses and restores markers.
- That a restored marker keeps their account and any answer that they hold, so that they're never
  handed one that they've marked, and that their old logins end.
- That a start which names a head teacher shuts every other out of every route, and that no other
  start changes anyone's access.
- That a margin leaves out no pair of marks, and so that other exams can't move one that's final.
- That the queue hands out everything that's ordered, with first markings first, then the
  nearest to a boundary, and last those that were handed back. After an adjustment, that order is
  the same as if it had come before the marks.
- That a mark, a ruling or an adjustment which arrives between the check and the finalizing stops it.
- That the order of answers doesn't depend on who wrote them, that each question draws its own, and
  that no other route tells a marker about a mark, a ruling, an adjustment, a class or a student.
  src/privacy.tests tries every first mark in the two examples above, and compares every route's
  replies for a few pairs of each.
- That a marker who has logged out or been dismissed is refused on every route that needs a login.
- That a claim lasts half an hour, that an exam which an earlier build finalized keeps its ranges,
  and that a script which one wrote keeps its roll number.
- Harshness, markers who act at the same time, that accepted marks, added answers, rulings,
  adjustments and corrections survive a crash, and that a crash leaves none of those half applied.

A margin is a forecast, so a second mark can fall outside it. In test/exam.stet, 2,000 simulated
students sit a best-four-of-six paper. About a quarter of the answers are marked twice, and marking
them all twice would have moved about four students. slow/largest.stet marks the largest exam, with
eight markers competing for its second markings. While every student is in doubt, its progress report
takes about three seconds, and a claim may take as long. A rule with hundreds of groups takes about
four times that.

In test/harsh_marker.stet, one of three markers is 2.5 too harsh. About 300 of 1,000 students join
the wrong class, and about 50 do once the suggestions are followed. On the largest exam, an adjustment
takes a few hundredths of a second, and is in force at once. The server then spends several seconds
putting its stored queue in the new order, and until that's done, finding a second marking takes
about a fifth of a second longer. With 49 markers claiming one question without a pause, that lasted
about 20 seconds, and the slowest claim took 7.
