// A coaching center for the scenes, which run the real server on a simulated network, disk and
// clock.
import json
import tasks
import server/scenarios { Reply, TestClient, anonymous, as_user, kill, start }
import ./main
import ./marks { Marks }
import ./paper { Paper, PaperForm }

pub fn with_server(scene: fn()) {
  scenarios.run(main.main, settings: ["HEAD_NAME=head", "HEAD_PASSWORD=head password"], scene)
}

pub fn restart() {
  kill()
  start([])
}

// Unless a test says otherwise, a password is its owner's name and " password".
pub fn log_in(name: Str, password: Str? = none) -> Reply {
  body = json.object().put("name", name).put("password", password else "{name} password").finish()
  anonymous().post("/login", body)
}

pub fn signed_in(name: Str, password: Str? = none) -> TestClient {
  as_user(name).with_login(log_in(name, password))
}

pub fn login_status(name: Str, password: Str? = none) -> Int { log_in(name, password).status() }

pub fn hire(head: TestClient, name: Str) -> TestClient {
  body = json.object().put("name", name).put("password", "{name} password").finish()
  expect head.post("/markers", body).status() == 201
  signed_in(name)
}

pub fn restore(head: TestClient, id: Str, password: Str) -> Reply {
  head.post("/markers/{id}/restore", json.object().put("password", password).finish())
}

pub fn id_of(head: TestClient, name: Str) -> Text {
  listed = head.get("/markers")
  for at in 0..listed.int_at("markers.size") {
    if listed.text_at("markers.{at}.name") == name { return listed.text_at("markers.{at}.id") }
  }

  panic("there's a marker of that name")
}

// Best two of three questions, each out of 10. A total of 12 or more joins the fast class.
pub const physics: Text = `{"title":"Physics","questions":[`
  + `{"label":"1","out_of":10},{"label":"2","out_of":10},{"label":"3","out_of":10}],`
  + `"rule":{"best":2,"questions":["1","2","3"]},`
  + `"classes":[{"name":"Steady","from":0},{"name":"Fast","from":12}]}`

// All three questions count, and the first is worth neither the most nor the least. A total of 17
// or more joins the fast class.
pub const chemistry: Text = `{"title":"Chemistry","questions":[`
  + `{"label":"1","out_of":10},{"label":"2","out_of":4.5},{"label":"3","out_of":20}],`
  + `"classes":[{"name":"Steady","from":0},{"name":"Fast","from":17}]}`

// One question, out of 10.
pub fn quiz(boundary: Int) -> Text {
  `{"title":"Quiz","questions":[{"label":"1","out_of":10}],`
    + `"classes":[{"name":"Steady","from":0},{"name":"Fast","from":`
    + "{boundary}}]}"
}

// The quiz with its boundary at 6, for the tests that work on a `State` with no server.
pub fn quiz_paper() -> Paper { json.decode<PaperForm>(quiz(6)).to_paper() }

// Two questions, each out of 10, of which this many count. A total of 6 or more joins the fast
// class.
pub fn best_of_two(best: Int) -> Text {
  `{"title":"Quiz","questions":[{"label":"1","out_of":10},{"label":"2","out_of":10}],`
    + `"classes":[{"name":"Steady","from":0},{"name":"Fast","from":6}],`
    + `"rule":{"questions":["1","2"],"best":`
    + "{best}}}"
}

// Returns the exam's path.
pub fn set_exam(head: TestClient, paper: Str = physics) -> Text {
  "/exams/{head.post("/exams", paper).text_at("id")}"
}

// The texts answer questions 1, 2 and so on.
pub fn script_of(student: Str, texts: [Str]) -> Text {
  var answers = json.object()
  for at, text in texts { answers = answers.put("{at + 1}", text) }
  json.object().put("student", student).object("answers", answers).finish()
}

pub fn hand_in(head: TestClient, exam: Str, student: Str, texts: [Str]) {
  expect head.post("{exam}/scripts", script_of(student, texts)).status() == 201
}

pub fn add_answer(head: TestClient, exam: Str, student: Str, label: Str, text: Str) -> Reply {
  body = json.object().put("question", label).put("text", text).finish()
  head.post("{exam}/scripts/{student}/answers", body)
}

pub fn renumber(head: TestClient, exam: Str, wrong: Str, right: Str) -> Reply {
  head.post("{exam}/scripts/{wrong}/renumber", json.object().put("student", right).finish())
}

pub fn claim_on(marker: TestClient, exam: Str, label: Str) -> Reply {
  marker.post("{exam}/questions/{label}/claims", "")
}

pub fn give(marker: TestClient, held: Reply, mark: Str) -> Reply {
  marker.post("/claims/{held.text_at("id")}/mark", "\{\"mark\":{mark}}")
}

pub fn hand_back(marker: TestClient, held: Reply) -> Reply {
  marker.delete("/claims/{held.text_at("id")}")
}

pub fn rule_on(
  head: TestClient,
  exam: Str,
  student: Str,
  label: Str,
  mark: Str,
  reason: Str = "checked",
) -> Reply {
  body = "\{\"question\":\"{label}\",\"mark\":{mark},\"reason\":{json.quote(reason)}}"
  head.post("{exam}/scripts/{student}/rulings", body)
}

pub fn adjust_by(
  head: TestClient,
  exam: Str,
  marker: Str,
  label: Str,
  by: Str,
  reason: Str = "checked",
) -> Reply {
  target = "\"marker\":\"{marker}\",\"question\":\"{label}\""
  head.post("{exam}/adjustments", "\{{target},\"by\":{by},\"reason\":{json.quote(reason)}}")
}

// Marks every answer to a question that the marker can get, and returns how many there were. Each
// answer's text is the mark that it deserves, and the marker gives `bias` more.
pub fn mark_all(marker: TestClient, exam: Str, label: Str, bias: Marks = 0) -> Int {
  var count = 0
  loop {
    held = claim_on(marker, exam, label)
    if held.status() == 204 { return count }
    deserved = Marks.read(held.text_at("answer")) else panic("the answer is a number")
    out_of = Marks.read(held.json_at("out_of")) else panic("a question's worth is a number")
    expect give(marker, held, (deserved + bias).clamp(0, out_of).text()).status() == 204
    count += 1
  }
}

// The same for all three questions of `physics` or `chemistry`.
pub fn mark_paper(marker: TestClient, exam: Str, bias: Marks = 0) -> Int {
  var count = 0
  for label in ["1", "2", "3"] { count += mark_all(marker, exam, label, bias) }
  count
}

// A student's placement in one line, such as "settled Fast 19.00 in 16.00..19.50".
pub fn placement_of(head: TestClient, exam: Str, student: Str) -> Text {
  script = head.get("{exam}/scripts/{student}")
  (status, class) = (script.text_at("placement.status"), script.text_at("placement.class"))
  range = "{script.json_at("placement.low")}..{script.json_at("placement.high")}"
  "{status} {class} {script.json_at("placement.total")} in {range}"
}

// Each student's disputes in one line, such as `K-1 ["1","2"]`, read from pages of this size.
pub fn disputes(head: TestClient, exam: Str, limit: Int = 100) -> List<Text> {
  var found = List<Text>(), from = ""
  loop {
    page = head.get("{exam}/disputes?limit={limit}&from={from}")
    expect page.status() == 200
    count = page.int_at("disputes.size")
    for at in 0..count {
      (student, labels) =
        (page.text_at("disputes.{at}.student"), page.json_at("disputes.{at}.questions"))
      found.push("{student} {labels}")
    }

    if not page.contains(`"next"`) {
      expect count <= limit and (count > 0 or from == "")
      return found
    }

    expect count == limit
    from = page.text_at("next")
  }
}

// Enters a script with an answer to question 1, and has each marker in turn claim that answer and
// give it their mark.
pub fn enter_and_mark(head: TestClient, exam: Str, student: Str, marks: [(TestClient, Str)]) {
  hand_in(head, exam, student, ["by {student}"])
  for (marker, mark) in marks {
    held = claim_on(marker, exam, "1")
    expect held.text_at("answer") == "by {student}" and give(marker, held, mark).status() == 204
  }
}

// Does that this many times, which has to leave its markers with nothing more to mark. Each student
// is numbered by how many the exam had before them.
pub fn enter_and_mark_many(head: TestClient, exam: Str, count: Int, marks: [(TestClient, Str)]) {
  entered = head.get("{exam}/progress").int_at("students")
  for n in entered..entered + count { enter_and_mark(head, exam, "K-{n}", marks) }
  for (marker, _) in marks { expect claim_on(marker, exam, "1").status() == 204 }
}

pub fn question_margin(head: TestClient, exam: Str) -> Text {
  head.get("{exam}/progress").json_at("questions.0.margin")
}

pub fn own_margins(head: TestClient, exam: Str, name: Str) -> Text {
  report = head.get("{exam}/markers")
  report.json_at("{row_of(report, name)}.margins")
}

// The path of a marker's row in the markers report.
pub fn row_of(report: Reply, name: Str) -> Text {
  for at in 0..report.int_at("markers.size") {
    if report.text_at("markers.{at}.name") == name { return "markers.{at}" }
  }

  panic("that marker has given a mark")
}

// Adjusts a marker by their name, and expects that to be taken.
pub fn adjust_marker(head: TestClient, exam: Str, name: Str, by: Str, label: Str = "1") {
  expect adjust_by(head, exam, id_of(head, name), label, by).status() == 204
}

// Finalizes the exam while the request is made, in many orders. Returns the status of finalizing,
// and then the request's.
pub fn race_with_finalizing(
  head: TestClient,
  exam: Str,
  request: concurrent fn() -> Reply,
) -> (Int, Int) {
  simulate(
    only: [],
    () => tasks.all(() => head.post("{exam}/finalize", "").status(), () => request().status()),
  )
}
