// Marks two exams side by side, and compares the server with a plain model. The proofs stop at the
// functions that the handlers call, so this covers what's passed to those and what's sent back, and
// the order of the queue. The model shares no code with the server.
import random
import server/scenarios { Reply, TestClient }
import ./center {
  add_answer, adjust_by, claim_on, give, hand_in, hire, id_of, renumber, rule_on, set_exam,
  signed_in, with_server,
}

with scenarios

type Hundredths = Decimal(2)
type Tenths = Decimal(1)

// Marks are in hundredths here. A blank answer is none.
data Given { marker: Int, mark: Int }
data Written { given: List<Given> = [], rulings: List<Int> = [] }
type Sheet = List<Written?>

// `combinations` lists each set of questions that may count, and `starts` is the classes' totals.
// `adjustments` has the question, the marker and the amount of each, oldest first. `numbers` and
// `entered_as` have each sheet's roll number, now and at first.
data Model {
  path: Text,
  worths: List<Int>,
  combinations: List<List<Int>>,
  starts: List<Int>,
  sheets: List<Sheet> = [],
  numbers: List<Text> = [],
  entered_as: List<Text> = [],
  adjustments: List<(Int, Int, Int)> = [],
}

const names = ["asha", "bela", "chen"]

// Question 3 and the better of 1 and 2.
const biology: Text = `{"title":"Biology","questions":[`
  + `{"label":"1","out_of":6},{"label":"2","out_of":8},{"label":"3","out_of":3}],`
  + `"rule":{"questions":["3"],"groups":[{"best":1,"questions":["2","1"]}]},`
  + `"classes":[{"name":"C2","from":7.5},{"name":"C0","from":0},{"name":"C1","from":5}]}`

fn set_exams(head: TestClient) -> List<Model> {
  chemistry = center.chemistry.replace("Steady", "C0").replace("Fast", "C1")
  [
    Model {
      path: set_exam(head, biology),
      worths: [600, 800, 300],
      combinations: [[0, 2], [1, 2]],
      starts: [0, 500, 750],
    },
    Model {
      path: set_exam(head, chemistry),
      worths: [1000, 450, 2000],
      combinations: [[0, 1, 2]],
      starts: [0, 1700],
    },
  ]
}

fn Model.by(self, at: Int, marker: Int) -> Int {
  @adjustments.last_where(it => it.0 == at and it.1 == marker)?.2 else 0
}

fn Model.adjusted(self, at: Int, given: Given) -> Int {
  if given.mark == 0 { 0 } else { (given.mark + @by(at, given.marker)).clamp(0, @worths[at]) }
}

// The question's margin, or a marker's own.
fn Model.margin(self, at: Int, marker: Int? = none) -> Int {
  var gaps = List<Int>()
  for sheet in @sheets {
    some(Written { given: [a, b], .. }) = sheet[at] else continue
    if marker is none or marker == a.marker or marker == b.marker {
      gaps.push((@adjusted(at, a) - @adjusted(at, b)).abs())
    }
  }

  gaps.sorted().get((95 * (gaps.size + 1)).ceil_div(100) - 1) else @worths[at]
}

// The total if every missing second mark were a margin below (-1), equal to (0) or above (1) the
// first. It's none until every answer has a mark.
fn Model.total(self, sheet: Sheet, lean: Int) -> Int? {
  var scores = List<Int>()
  for at, answer in sheet {
    written = answer else Written { rulings: [0] }
    scores.push(written.rulings.last() else match written.given {
      [a] => {
        margin = max(@margin(at), @margin(at, a.marker))
        mark = @adjusted(at, a)
        (mark + (mark + lean * margin).clamp(0, @worths[at])) / 2
      }
      [a, b] => (@adjusted(at, a) + @adjusted(at, b)) / 2
      else => return none
    })
  }

  @combinations.map(questions => questions.sum(at => scores[at])).max()
}

fn Model.class(self, sheet: Sheet, lean: Int) -> Int? {
  total = try @total(sheet, lean)
  @starts.count(from => from <= total) - 1
}

fn Model.status(self, sheet: Sheet) -> Text {
  if @total(sheet, 0) is none { return "first_marking" }
  if @class(sheet, -1) == @class(sheet, 1) { "settled" } else { "second_marking" }
}

fn Model.distance(self, sheet: Sheet) -> Int {
  total = @total(sheet, 0) else panic("a student in doubt has a total")
  @starts[1..].map(from => (from - total).abs()).min() else panic("there's a boundary")
}

fn shown(amount: Int?) -> Text { amount.map(it => Hundredths.units(it).text()) else "null" }

// There are few of these, so a number is often in use, or has been.
fn any_number(edit rng: random.Rng) -> Text { "K-{rng.below(60)}" }

// An answer's text is its sheet's position.
fn Model.enter(edit self, head: TestClient, edit rng: random.Rng) {
  student = @sheets.size.zero_pad(2)
  var number = any_number(edit rng)
  while @numbers.has(number) { number = any_number(edit rng) }
  @numbers.push(number)
  @entered_as.push(number)

  attempts = List.filled_by(3, _ => rng.below(8) > 0)
  hand_in(head, @path, number, attempts.map<Str>(it => if it { student } else { "" }))
  @sheets.push(attempts.map<Written?>(it => if it { some(Written {}) } else { none }))
}

// Has the head teacher add a page, half of the time to a script that lacks one, however far its
// marking has come. The model keeps no trace of when an answer came.
fn Model.add_one(edit self, head: TestClient, is_final: Bool, edit rng: random.Rng) {
  all = List.filled_by(@sheets.size, student => student)
  lacking = all.filter(student => @sheets[student].has(none))
  student = rng.choice(if rng.below(2) == 0 { lacking } else { all }) else return
  at = rng.below(3)
  status = add_answer(head, @path, @numbers[student], "{at + 1}", student.zero_pad(2)).status()
  expect status == if is_final or @sheets[student][at] is not none { 409 } else { 204 }
  if status == 204 { @sheets[student][at] = Written {} }
}

// The students whose answers the marker may be handed: any with no mark, or else the nearest to a
// boundary of those whose second marking the head teacher is told is awaited.
fn Model.next_up(self, head: TestClient, marker: Int, at: Int) -> List<Int> {
  var unmarked = List<Int>(), in_doubt = List<Int>()
  for student, sheet in @sheets {
    if sheet[at] is some(Written { given: [], rulings: [] }) { unmarked.push(student) }
    if sheet[at] is some(Written { given: [first], rulings: [] })
        and first.marker != marker
        and @status(sheet) == "second_marking" {
      in_doubt.push(student)
    }
  }

  if not unmarked.is_empty() { return unmarked }

  var nearest = List<Int>()
  for student in in_doubt.sorted_by(it => @distance(@sheets[it])) {
    sheet = @sheets[student]
    if nearest.first() is some(other) and @distance(@sheets[other]) < @distance(sheet) { break }
    row = sheet[..at].count(it => it is not none)
    script = head.get("{@path}/scripts/{@numbers[student]}")
    if script.json_at("answers.{row}.awaits_second_marking") == "true" { nearest.push(student) }
  }

  nearest
}

// Has a marker claim an answer and mark it. Returns false if there was none for them.
fn Model.mark_one(
  edit self,
  head: TestClient,
  markers: [TestClient],
  marker: Int,
  at: Int,
  edit rng: random.Rng,
) -> Bool {
  allowed = @next_up(head, marker, at)
  held = claim_on(markers[marker], @path, "{at + 1}")
  expect held.status() == if allowed.is_empty() { 204 } else { 200 }
  if allowed.is_empty() { return false }

  student = held.text_at("answer").to_int() else panic("the answer is a number")
  expect allowed.has(student)
  worth = @worths[at]
  edit written = @sheets[student][at] else panic("a blank answer isn't handed out")

  // Markers disagree more on the later questions, and now and then by a lot, or by a slip.
  spread = if rng.below(15) == 0 { 5 } else if rng.below(20) == 0 { worth / 50 } else { at + 1 }
  near = written.given.first()?.mark else (50 * rng.below(worth / 50 + 1))
  mark = (near + 50 * (rng.below(2 * spread + 1) - spread)).clamp(0, worth)
  expect give(markers[marker], held, shown(mark)).status() == 204
  written.given.push(Given { marker, mark })
  true
}

// Has the head teacher rule on an answer, however far its marking has come. A few students get many
// of the rulings, so that some answers have several.
fn Model.rule_on_one(edit self, head: TestClient, is_final: Bool, edit rng: random.Rng) {
  (student, at) = (rng.below(if rng.below(2) == 0 { 2 } else { @sheets.size }), rng.below(3))
  mark = 50 * rng.below(@worths[at] / 50 + 2)
  status = rule_on(head, @path, @numbers[student], "{at + 1}", shown(mark), "for {mark}").status()
  is_bad = mark > @worths[at] or @sheets[student][at] is none
  expect status == if is_final { 409 } else if is_bad { 400 } else { 204 }

  row = @sheets[student][..at].count(it => it is not none)
  edit written = @sheets[student][at] else return
  if status == 204 { written.rulings.push(mark) }
  script = head.get("{@path}/scripts/{@numbers[student]}")
  rulings = written.rulings.map(it => "\{\"mark\":{shown(it)},\"reason\":\"for {it}\"}")
  expect script.json_at("answers.{row}.rulings") == "[{rulings.join(",")}]"
  expect script.int_at("answers.{row}.marks.size") == written.given.size
  for n, given in written.given {
    expect script.json_at("answers.{row}.marks.{n}.mark") == shown(given.mark)
    expect script.json_at("answers.{row}.marks.{n}.adjusted") == shown(@adjusted(at, given))
  }
}

// Has the head teacher adjust a marker, mostly by a little, and sometimes by all that's allowed or
// more.
fn Model.adjust_one(edit self, head: TestClient, is_final: Bool, edit rng: random.Rng) {
  (at, marker) = (rng.below(3), rng.below(3))
  reach = if rng.below(5) == 0 { @worths[at] / 50 + 1 } else { 3 }
  by = 50 * (rng.below(2 * reach + 1) - reach)
  status = adjust_by(head, @path, id_of(head, names[marker]), "{at + 1}", shown(by)).status()
  expect status == if is_final { 409 } else if by.abs() > @worths[at] { 400 } else { 204 }
  if status == 204 { @adjustments.push((at, marker, by)) }
  expect head.get("{@path}/adjustments").int_at("adjustments.size") == @adjustments.size
}

// Has the head teacher correct a roll number, which may be nobody's, to one that may be in use.
fn Model.renumber_one(edit self, head: TestClient, is_final: Bool, edit rng: random.Rng) {
  (wrong, right) = (any_number(edit rng), any_number(edit rng))
  status = renumber(head, @path, wrong, right).status()
  student = @numbers.find(wrong) else {
    expect status == 404
    return
  }

  expect status == if right != wrong and (is_final or @numbers.has(right)) { 409 } else { 204 }
  if status == 204 { @numbers[student] = right }
  script = head.get("{@path}/scripts/{@numbers[student]}")
  expect script.text_at("entered_as") == @entered_as[student]
  for row in 0..@sheets[student].count(it => it is not none) {
    expect script.text_at("answers.{row}.text") == student.zero_pad(2)
  }
}

fn Model.check_placements(self, placements: Reply, is_final: Bool) {
  expect placements.int_at("placements.size") == @sheets.size
  for student, sheet in @sheets {
    number = @numbers[student]
    status = if is_final { "final" } else { @status(sheet) }
    class = @class(sheet, 0).map(it => "\"C{it}\"") else "null"
    (low, total, high) =
      (shown(@total(sheet, -1)), shown(@total(sheet, 0)), shown(@total(sheet, 1)))
    expect placements.json_at("placements.{@numbers.count(it => it < number)}")
      == "\{\"student\":\"{number}\",\"status\":\"{status}\",\"class\":{class},"
        + "\"total\":{total},\"low\":{low},\"high\":{high}}"
  }
}

// Whether the answer's two marks are far apart, and ruling on it by one would give another class
// than by the other.
fn Model.is_disputed(self, sheet: Sheet, at: Int) -> Bool {
  some(Written { given: [a, b], rulings: [] }) = sheet[at] else return false
  marks = [@adjusted(at, a), @adjusted(at, b)]
  classes = marks.map(mark => {
    var ruled = copy sheet
    ruled[at] = Written { rulings: [mark] }
    @class(ruled, 0)
  })

  (marks[0] - marks[1]).abs() >= @worths[at] * 2 / 5 and classes[0] != classes[1]
}

fn Model.disputes(self) -> List<Text> {
  var found = List<Text>()
  for number in @numbers.sorted() {
    sheet = @sheets[@numbers.find(number) else panic("it's one of them")]
    labels = [0, 1, 2].filter(at => @is_disputed(sheet, at)).map(at => "\"{at + 1}\"")
    if not labels.is_empty() { found.push("{number} [{labels.join(",")}]") }
  }

  found
}

fn Model.check_progress(self, progress: Reply) {
  expect progress.int_at("settled") == @sheets.count(sheet => @status(sheet) == "settled")
  for at in 0..3 {
    expect progress.json_at("questions.{at}.margin") == shown(@margin(at))
    expect progress.int_at("questions.{at}.awaiting_first")
      == @sheets.count(it => it[at] is some(Written { given: [], rulings: [] }))
    expect progress.int_at("questions.{at}.marked_twice")
      == @sheets.count(it => it[at]?.given.size == 2)
  }
}

// The other's adjusted mark less this marker's, in each of their pairs that has no 0.
fn Model.differences(self, at: Int, marker: Int) -> List<Int> {
  var found = List<Int>()
  for sheet in @sheets {
    some(Written { given: [a, b], .. }) = sheet[at] else continue
    if a.mark == 0 or b.mark == 0 { continue }
    if a.marker == marker { found.push(@adjusted(at, b) - @adjusted(at, a)) }
    if b.marker == marker { found.push(@adjusted(at, a) - @adjusted(at, b)) }
  }

  found
}

fn Model.shortfalls(self, marker: Int) -> Text {
  var members = List<Text>()
  for at in 0..3 {
    found = @differences(at, marker)
    average = Hundredths.from_ratio(found.sum(), 100 * found.size, :half_even) else continue
    members.push("\"{at + 1}\":\{\"pairs\":{found.size},\"shortfall\":{average}}")
  }

  "\{{members.join(",")}}"
}

fn Model.suggestion(self, head: TestClient, at: Int) -> Text? {
  found = [0, 1, 2].map(marker => @differences(at, marker))
  out = [0, 1, 2].filter(it => found[it].size > 0 and found[it].sum().abs() >= 50 * found[it].size)

  // Each is pairs times the shortfall squared, over a common denominator.
  var common = 1
  for marker in out { common *= found[marker].size }
  weights = out.map(it => found[it].sum().pow(2) * (common / found[it].size))
  heaviest = try weights.max()
  marker = out[try weights.find(heaviest)]
  (pairs, sum) = (found[marker].size, found[marker].sum())
  if weights.count(it => it == heaviest) > 1 or pairs < 19 { return none }

  steps = List.filled_by(81, n => 50 * (n - 40))
  nearest = try steps.min_by(step => ((step * pairs - sum).abs(), step.abs()))
  by = shown(@by(at, marker) + nearest)
  "\{\"marker\":\"{id_of(head, names[marker])}\",\"question\":\"{at + 1}\",\"by\":{by}}"
}

fn Model.check_markers(self, report: Reply) {
  var withheld = [0; 3], available = [0; 3], as_first = [0; 3], as_second = [0; 3]
  for sheet in @sheets {
    for at, answer in sheet {
      some(Written { given: [a, b], .. }) = answer else continue
      as_first[a.marker] += 1
      as_second[b.marker] += 1
      for (own, other) in [(a, b), (b, a)] {
        withheld[own.marker] += other.mark - own.mark
        available[own.marker] += @worths[at]
      }
    }
  }

  for row in 0..report.int_at("markers.size") {
    marker = names.find(report.text_at("markers.{row}.name")) else panic("it's one of the three")
    share = Tenths.from_ratio(100 * withheld[marker], available[marker], :half_even)
    expect report.json_at("markers.{row}.harshness") == (share?.text() else "null")
    (fewer, more) =
      (min(as_first[marker], as_second[marker]), max(as_first[marker], as_second[marker]))
    expect report.json_at("markers.{row}.one_sided") == "{more > 3 * fewer}"

    marked = [0, 1, 2].filter(
      at => @sheets.any(
        sheet => sheet[at] is some(written) and written.given.any(it => it.marker == marker)
      )
    )
    margins = marked.map(at => "\"{at + 1}\":{shown(@margin(at, marker))}").join(",")
    expect report.json_at("markers.{row}.margins") == "\{{margins}}"
    expect report.json_at("markers.{row}.shortfalls") == @shortfalls(marker)
  }
}

// Compares every report, and finalizes the exam if the model says that it can be. Returns whether
// it's final.
fn Model.check_and_finalize(self, head: TestClient, was_final: Bool) -> Bool {
  @check_placements(head.get("{@path}/placements"), was_final)
  @check_progress(head.get("{@path}/progress"))
  expect center.disputes(head, @path, limit: 2) == @disputes()
  report = head.get("{@path}/markers")
  @check_markers(report)
  suggestions = [0, 1, 2].filter_map(at => if was_final { none } else { @suggestion(head, at) })
  expect report.json_at("suggestions") == "[{suggestions.join(",")}]"

  is_ready = @sheets.all(sheet => @status(sheet) == "settled")
  expect head.post("{@path}/finalize", "").status() == if is_ready { 204 } else { 409 }
  is_ready
}

type Seed = Int where 0 <= it < 50  // Each takes about a second.

test "two exams that are marked side by side agree with a plain model" (seed: Seed) {
  set_time_limit(5m)
  with_server(() => {
    var rng = random.new(u64(seed))
    head = signed_in("head")
    var markers = names.map(name => hire(head, name))
    var exams = set_exams(head), are_final = [false, false]
    for edit exam in exams {
      for _ in 0..40 {
        exam.enter(head, edit rng)
        exam.renumber_one(head, is_final: false, edit rng)
      }
    }

    while are_final.has(false) {
      var has_marked = false
      for edit exam in exams {
        for marker in 0..3 {
          for at in 0..3 {
            for _ in 0..=rng.below(6) {
              if not exam.mark_one(head, markers, marker, at, edit rng) { break }
              has_marked = true
            }
          }
        }
      }

      // The queue never runs dry while someone is unsettled.
      expect has_marked

      // The model takes no notice of this.
      lost = rng.below(3)
      id = id_of(head, names[lost])
      if rng.below(2) == 0 { expect head.delete("/markers/{id}").status() == 204 }
      expect center.restore(head, id, "a new password").status() == 204
      markers[lost] = signed_in(names[lost], "a new password")

      for n, edit exam in exams {
        exam.adjust_one(head, are_final[n], edit rng)
        for _ in 0..3 {
          exam.renumber_one(head, are_final[n], edit rng)
          exam.add_one(head, are_final[n], edit rng)
        }

        exam.rule_on_one(head, are_final[n], edit rng)
        are_final[n] = exam.check_and_finalize(head, are_final[n])
      }
    }

    for exam in exams { expect exam.check_and_finalize(head, was_final: true) }

    // Otherwise the margins would only have been tried at their widest.
    expect exams.any(exam => [0, 1, 2].any(at => exam.margin(at) < exam.worths[at]))
  })
}
