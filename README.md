# Marks Worth a Second Look

This is an HTTP service for marking the written exams that decide which class each student joins.
Markers claim anonymous answers to one question at a time. The service totals each student under the
paper's choice rule, such as best four of six, and puts a range around the total. It orders second
markings only where they could change a student's class. The head teacher gets the placements, and a
report on how harsh each marker is.

## Starting the server

    stet build
    HEAD_NAME=head HEAD_PASSWORD='a long password' tmp/main

The first start makes the head teacher's account. The server listens on 127.0.0.1:8080 and keeps its
data in data/. HOST, PORT and DATA change those.

## Running an exam

Paste these steps into bash, in another terminal. They need curl and jq.

**1. Log in.** `call` sends a request with someone's token, and prints any reply on its own line.

```sh
url=127.0.0.1:${PORT:-8080}
call() { curl -s -H "Authorization: Bearer $1" -H 'Content-Type: application/json' "$url$2" "${@:3}" | jq -c .; }
log_in() { curl -s $url/login -d "name=$1" -d 'password=a long password' | jq -r .token; }
head=$(log_in head)
```

**2. Set the exam, and enter the scripts.** Here the better of two questions counts, and a total of
6 or more joins the fast class.

```sh
exam=/exams/$(call $head /exams -d '{
  "title": "Physics",
  "questions": [{"label": "1", "out_of": 10}, {"label": "2", "out_of": 10}],
  "rule": {"best": 1, "questions": ["1", "2"]},
  "classes": [{"name": "Steady", "from": 0}, {"name": "Fast", "from": 6}]}' | jq -r .id)
call $head $exam/scripts -d '{"student": "K-101", "answers": {"1": "F = ma, so a = 2"}}'
```
```text
{"student":"K-101","answers":1}
```

**3. Add the markers, and let them mark.** Each claims an answer and gives it a mark, until there
are none left. Asha's 6.5 is near the boundary, so Bela is handed the same answer.

```sh
for turn in asha:6.5 bela:5; do
  name=${turn%:*} mark=${turn#*:}
  call $head /markers -d "{\"name\": \"$name\", \"password\": \"a long password\"}" > /dev/null
  marker=$(log_in $name)
  claim=$(call $marker $exam/questions/1/claims -X POST | jq -r .id)
  call $marker /claims/$claim/mark -d "{\"mark\": $mark}"
  call $head $exam/placements | jq -r '.placements[] | "\(.status) in \(.class), with \(.total + 0)"'
done
```
```text
second_marking in Fast, with 6.5
settled in Steady, with 5.75
```

**4. Check the markers, and adjust any who are too harsh or lenient.** With enough pairs of marks,
the report has `suggestions`. Make those that you agree with, and then ask again, since adjusting
one marker changes how the others look. Let the markers do any second markings that are then needed.
This exam is too small for a suggestion, so the head teacher decides to raise Bela's marks by 1.

```sh
call $head $exam/markers | jq -r '.markers[] | "\(.name) has a harshness of \(.harshness + 0)"'
bela=$(call $head /markers | jq -r '.markers[] | select(.name == "bela") | .id')
call $head $exam/adjustments -d "{\"marker\": \"$bela\", \"question\": \"1\", \"by\": 1, \"reason\": \"too harsh\"}"
```
```text
bela has a harshness of 15
asha has a harshness of -15
```

**5. Look at the disputes, and finalize.** If any is listed, read that script first, and rule on the
answer if a mark is wrong.

```sh
call $head $exam/disputes
call $head $exam/finalize -X POST
call $head $exam/placements
```
```text
{"disputes":[]}
{"placements":[{"student":"K-101","status":"final","class":"Fast","total":6.25,"low":6.25,"high":6.25}]}
```

## Warnings for the head teacher

**Check the paper before marking begins.** A mistyped boundary or rule can only be mended by setting
a new exam and marking it all again, and the wrong exam can't be removed.

**Finalizing can't be undone,** and nothing in the exam can be changed afterward. Before you do it:
- Look at the disputes. They're the answers on which a slip, such as 1 typed for 10, may have
  decided a class. Nothing else points them out, and they don't stop finalizing.
- Have students check their roll numbers, since a final exam's can't be corrected.
- Make sure that every script is in, since a final exam takes no more.

**A script that has a mark or a ruling can't be withdrawn.** If you upload a script again after
correcting its roll number, it's entered twice, so withdraw the copy before it's marked. A ruling on
the wrong student can't be taken back either, and only another ruling can then score that answer.

**A margin only measures disagreement.** Markers who share a mistake seem to agree, so the mistake
stands. After 19 easy answers on which two markers agreed, their margins are 0, and they may never
be checked again. A marker who gives 0 to everything may never be checked at all, and since a 0
isn't adjusted, the only cure is a ruling on each answer.

**If a marker is `one_sided`, their harshness, shortfalls and suggestions may mislead.** Answers are
chosen for a second marking by their first mark. Near a high boundary, those are mostly the ones
that the first marker happened to mark high, so that marker looks lenient even if they're harsh, and
the second looks harsh. Near a low boundary it's the other way round. Read some of their answers
before you adjust them, and have markers take turns at going first.

**When two markers only check each other,** the marks can't say which of them is out, so nothing is
suggested. Have a third marker check them both, or read some of their answers and decide yourself.

**If a marker forgets their password or was dismissed by mistake, restore them.** Don't add them
again, since a second account would be handed their own first markings. A restored marker keeps
their marks, their adjustments and any answer that they still hold. Whoever knows the new password
can mark in their name, so have them change it.

**To change the head teacher,** start the server with a new HEAD_NAME and HEAD_PASSWORD. Every other
head teacher's tokens then get 401 and their login gets 403, but what they did stands. Starting with
their name again lets them back in, by their old password, and any other start changes nobody's
access. If the password is bad or the disk fails, the log says so and the old head teacher stays, so
check that the new one can log in.

## Routes

| Who | Route | What it does |
|-|-|-|
| Anyone | `POST /login` | Takes `name` and `password`, and gives a bearer `token` |
| Signed in | `POST /logout`, `PUT /password` | The second takes `old_password` and `new_password` |
| | `GET /exams`, `GET /exams/:exam` | Lists exams, newest first, and shows a paper. A marker's has no `classes` |
| Marker | `POST /exams/:exam/questions/:label/claims` | Gives an answer to mark, or 204 if there's none now |
| | `GET /claims/current` | Shows the answer that they hold |
| | `POST /claims/:id/mark`, `DELETE /claims/:id` | Gives it a `mark`, or hands it back to the end of the queue |
| Head teacher | `POST /markers`, `GET /markers`, `DELETE /markers/:id` | Adds, lists and dismisses markers |
| | `POST /markers/:id/restore` | Gives a marker a new `password`, ends their old logins and lifts any dismissal |
| | `POST /exams` | Sets an exam |
| | `POST /exams/:exam/scripts` | Enters one student's answers |
| | `GET`, `DELETE /exams/:exam/scripts/:student` | Shows a script with each `mark`, its `adjusted` mark, any rulings and `entered_as`, or withdraws it |
| | `POST /exams/:exam/scripts/:student/answers` | Adds an answer that was left out. Takes `question` and `text` |
| | `POST /exams/:exam/scripts/:student/renumber` | Corrects a roll number. Takes the right one as `student` |
| | `POST /exams/:exam/scripts/:student/rulings` | Rules on an answer. Takes `question`, `mark` and `reason` |
| | `POST`, `GET /exams/:exam/adjustments` | Adjusts a marker, or lists all that were made, oldest first. Takes `marker` (an id), `question`, `by` and `reason` |
| | `GET /exams/:exam/progress` | Shows each question's margin, and how many answers await a mark |
| | `GET /exams/:exam/placements` | Lists each student's status, class, total and range |
| | `GET /exams/:exam/disputes` | Lists each `student` who has disputed answers, with those `questions` |
| | `GET /exams/:exam/markers` | Lists the markers, harshest first, each with `one_sided` and their own `margins` and `shortfalls`, and gives `suggestions` |
| | `POST /exams/:exam/finalize` | Makes the placements final, or gives 409 if anyone isn't settled or there are no scripts |

Exams, placements, disputes and adjustments come in pages of 100: pass a `limit` of up to 1,000, and
the last reply's `next` as `from`. A script whose roll number is corrected while you page may be on
two pages or none. To retry a write safely, send an `Idempotency-Key` header. A claim needs none.

## How a placement is decided

**Choice rules.** A rule counts the `best` few of its `questions` and `groups`, and each group is
another rule. With no `best` they all count, and with no rule the whole paper does. This is best
four of six, where the sixth is either 6a or 6b:

    {"best": 4, "questions": ["1", "2", "3", "4", "5"], "groups": [{"best": 1, "questions": ["6a", "6b"]}]}

The options of a `"best": 1` may share questions. So for "five in all, with at least two from each
section", write the better of two groups: three from A with two from B, and two from A with three
from B. A rule may name questions only 100 times, which is too few for "any six, with at least one
from each" of three sections of five.

**Ranges.** Each question has a *margin*, which is the gap between two markers that 19 in 20 second
marks are expected to stay within. It comes from that question's answers that have two marks, and
until there are 19 of those it's the question's full value. Each marker also has their *own margin*
on each question, from just the pairs in which they gave either mark. An answer with one mark uses
the larger of those two margins. Two marks are averaged, so it could still move by half of that. A
student's range runs from their total with every answer at its lowest to their total with every one
at its highest. A margin is a forecast, so a second mark can fall outside it.

**Second markings.** A student's status is `first_marking` until every answer has a mark or a
ruling, and then `second_marking` while their range crosses a boundary. Just enough of their answers
are queued to settle them if the second markers agree, and students nearest a boundary go first.
They're then `settled`, and `final` once the exam is finalized. Each mark can change what's needed,
so a question that has run dry may have more work later.

**Rulings.** The head teacher can rule on any answer that a student attempted. Its latest ruling is
then its score, with no range. It's never handed out again, and any claim on it ends. The markers'
marks stay on record, and still count toward margins and harshness. Rulings don't.

**Adjustments.** The head teacher can adjust any marker on any question, `by` a whole or half mark
that's no larger than the question's worth. That covers their marks there, whether given earlier or
later. The latest replaces the one before, so 0 lifts it. The *adjusted mark* is the mark plus `by`,
held between 0 and the question's worth, but a 0 or a ruling is never adjusted. Totals, margins and
second markings all go by adjusted marks, so a good adjustment narrows the ranges, and a bad one
puts students back in doubt. Nothing is adjusted by itself.

**Mending a script.** The head teacher can add an answer to a question that a script has none for,
which sends the student back to `first_marking`. They can also correct its roll number, and nothing
is marked again. `entered_as` keeps its first number. The old number is free at once, and one that's
in use gets 409, so swap two scripts by way of a spare number.

## Reading the reports

**Disputes.** An answer is disputed when it has two marks and no ruling, its student has a total,
its adjusted marks are at least two fifths of the question's worth apart, and scoring it by one of
them alone gives a different class than by the other.

**Harshness** is how much less a marker gave than the other marker of the same answers, as a
percentage of what those answers were worth. It goes by the marks as they were given, and is
negative for a lenient marker. `compared` says how many answers it rests on. A marker is `one_sided`
if they gave the first mark in more than three quarters of those, or in fewer than a quarter.

**Suggestions.** A marker's `shortfall` on a question is the average of the other marker's adjusted
mark less their own, over the `pairs` in which neither gave 0. Of the markers whose shortfall is 0.5
or more from 0, a question's suggestion names the one for whom `pairs` times its square is largest.
There's none if that's a tie, if they have fewer than 19 pairs, or if the exam is final. Its `by` is
the adjustment in force plus their shortfall, to the nearest half.

## What a marker can learn

A marker is never sent a mark, a ruling, an adjustment, a class, a roll number or another marker's
name, and a second marking looks just like a first. But a second marking is only handed out if its
student is in doubt. So a marker who guesses that they're second, and has learned the boundaries,
may narrow the first mark down. On one question out of 10 with a boundary at 10, only a 10 is handed
out.

The same students also tend to come up in the same order on every question, which can link one
student's answers. A marker can leaf through a question by handing answers back, and can see that a
ruling or finalizing has ended their claim. How long a reply takes may show that it's a second
marking, and nothing checks that.

## What's proved, and what's only tested

`stet prove --thorough` checks the proofs, and `stet test --thorough --scripts` runs the tests,
including the steps above. NOTES.md lists the rules that must always hold.

**These are proved of the code that makes each decision:**
- A total is the best that the choice rule makes of the adjusted marks and latest rulings, no answer
  counts twice, and the class is the one that holds the total.
- A range is exactly what second marks within the margins could lead to. A student is shown as
  settled or final exactly when all of that is in one class, and the check before finalizing passes
  exactly when every student is settled.
- A margin is worked out as "Ranges" says, from its own exam's and question's pairs, under the
  adjustments now in force. That no pair is left out is only tested.
- A student who has a total has a second marking ordered exactly when they aren't settled. One is
  only handed out if it could change their class, and never to the account that gave the first mark.
- In an open exam, a holder's mark, a ruling on an attempted answer or an adjustment of a marker is
  taken exactly when it's within its question's worth, and takes effect as given.
- In an open exam, an answer is added exactly when the script has none to that question, and a roll
  number is changed exactly when the new one is free. Neither changes any other answer, script or
  claim.
- Disputes are found exactly as described. A suggestion only names a marker who has at least 19
  pairs and is out by half a mark or more. That it names the one who is furthest out is only tested.
- Stored marks, rulings and adjustments change the reply to a marker who claims, views, marks or
  hands back an answer only in which answer they're handed, if any. That's about one request at a
  time.
- The routes for scripts, rulings, adjustments and reports admit only the head teacher.

**These are proved for every route, and checked again at every write** (src/state/rules.stet):
- Only the head teacher sets exams, enters scripts, adds answers, corrects roll numbers, gives
  rulings and adjusts markers. Only a marker claims an answer, and only its holder marks it.
- No mark or ruling is changed, taken off a script or above its question's worth. No paper,
  student's text or listed adjustment is edited.
- No script, mark, ruling or adjustment in a final exam changes.
- A claim ends only for a reason that NOTES.md lists, and an answer that was handed back stays at
  the back until it's marked, ruled on or withdrawn. That a dismissal has disabled the account is
  checked on every call.

The store also checks at every write that an answer has at most one holder, and that no two scripts
of an exam share a roll number. The proofs start from the paper and the scripts as they're stored,
trust the store's tables and indexes, and say nothing of a request that panics.

**The rest is only tested.** That includes:
- Reading requests and sending replies: that papers and scripts are stored as they were sent, that
  bad text is refused, and that handlers pass the right values to the proved code. src/model.tests
  runs two exams through the server, and compares them with a plain model.
- The order of the queue, that it hands out all that's ordered, and how long a claim lasts.
- Harshness, shortfalls and `one_sided`, and listing each placement and dispute under its student.
- Accounts: logging in, telling a marker's id from any other, dismissing and restoring markers, and
  changing the head teacher.
- That no other route tells a marker anything secret, and that a marked script can't be withdrawn.
- Requests that race with each other or with finalizing, crashes, and data from earlier builds.

## How well it works

In test/exam.stet, 2,000 simulated students sit a best-four-of-six paper. About a quarter of the
answers are marked twice, and marking them all twice would have moved about four students. In
test/harsh_marker.stet, one of three markers is 2.5 too harsh. About 300 of 1,000 students join the
wrong class, and about 50 do once the suggestions are followed.

slow/largest.stet marks the largest exam, of 20,000 scripts and 50 questions. While every student is
in doubt, its progress report takes about three seconds, and a claim may take as long. Claims are
slower for up to 20 seconds after an adjustment, while the queue is sorted again. Under the costliest
rule that's allowed, that report took 20 seconds, and with 100 markers claiming at once, claims took
up to 30, and most got 503 after an adjustment.
