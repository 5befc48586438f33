// Drives the built server over real sockets, for the scripts in test/ and slow/. They run in an
// empty folder, with the program's path in PROGRAM, a free port in PORT, and its address in URL.
import exec
import json { Json }
import settings
import tasks
import web

pub type Marks = Decimal(2)

// Starts the server, and waits until it says that it's ready.
pub fn start() -> exec.Child {
  program = settings.program("PROGRAM") else panic("PROGRAM isn't set")
  options = exec.Start {
    output: :pipe,
    error: :discard,  // It logs a line for every write.
    overrides: exec.any_environment(),
    settings: [
      exec.EnvVar { name: "HEAD_NAME", value: "head" },
      exec.EnvVar { name: "HEAD_PASSWORD", value: "head password" },
    ],
  }

  :started(server) = exec.start(program, options) else panic("the server didn't start")
  if Exec.stream(server, :output)?.next() is none { panic("the server didn't start") }
  server
}

data Login is Json { name: Text, password: Text }
data Session is Json { token: Text }
data Created is Json { id: Text }

pub fn log_in(name: Str) -> web.Client {
  url = settings.url("URL") else panic("URL isn't set")
  var api = web.Client { site: web.site(url), timeout: 60s }
  session =
    api.post_json<Session>("/login", json.encode(Login { name, password: "{name} password" }))
  api.auth = web.bearer_from_secret(copy session.token, url)
  api
}

pub fn hire(head: web.Client, name: Str) -> web.Client {
  _ = head.post_json<Created>("/markers", json.encode(Login { name, password: "{name} password" }))
  log_in(name)
}

data Question { label: Text, out_of: Int }
data Rule { best: Int, questions: List<Text> }
data Class { name: Text, from: Int }
data Paper is Json { title: Text, questions: List<Question>, rule: Rule, classes: List<Class> }

// Returns the exam's id. Questions are labeled by their position, and classes named by their start.
pub fn set_exam(head: web.Client, best: Int, of: Size, out_of: Int, starts: [Int]) -> Text {
  labels = List.filled_by(of, at => "{at}")
  paper = Paper {
    title: "Physics",
    questions: labels.map(label => Question { label, out_of }),
    rule: Rule { best, questions: labels },
    classes: starts.map(from => Class { name: "{from}", from }),
  }

  head.post_json<Created>("/exams", json.encode(paper)).id
}

data Script is Json { student: Text, answers: Map<Text, Text> }

pub fn hand_in(head: web.Client, exam: Str, student: Int, texts: [Text]) {
  var answers = Map<Text, Text>()
  for at, text in texts { answers["{at}"] = text }
  _ = head.post("/exams/{exam}/scripts", :json(json.encode(Script {
    student: "{student}",
    answers,
  })))
}

data Added is Json { question: Text, text: Text }

pub fn add_answer(head: web.Client, exam: Str, student: Int, question: Int, text: Str) {
  body = json.encode(Added { question: "{question}", text })
  _ = head.post("/exams/{exam}/scripts/{student}/answers", :json(body))
}

data NewNumber is Json { student: Text }

pub fn renumber(head: web.Client, exam: Str, wrong: Str, right: Str) {
  body = json.encode(NewNumber { student: right })
  _ = head.post("/exams/{exam}/scripts/{wrong}/renumber", :json(body))
}

pub data Claim { id: Text, answer: Text }
pub Claim is Json

data Given is Json { mark: Marks }

pub fn claim_answer(marker: web.Client, exam: Str, question: Int) -> Claim? {
  reply = marker.post("/exams/{exam}/questions/{question}/claims", :empty)
  if reply.status == 204 { none } else { reply.parse_json<Claim>() }
}

// Marks every answer to one question that the marker can get, and returns how many there were.
pub fn mark_question(marker: web.Client, exam: Str, question: Int, judge: fn(Str) -> Marks) -> Int {
  var count = 0
  loop {
    held = claim_answer(marker, exam, question) else return count
    _ = marker.post("/claims/{held.id}/mark", :json(json.encode(Given {
      mark: judge(held.answer),
    })))

    count += 1
  }
}

// Has all the markers work at once, each going through the questions from a different start.
// Returns how many marks they gave. `judge` is given the marker's position and the answer's text.
pub fn mark_round(
  markers: [web.Client],
  exam: Str,
  questions: Int,
  judge: concurrent fn(Int, Str) -> Marks,
) -> Int {
  counts = tasks.map_index(markers.size, at => {
    var count = 0
    for turn in 0..questions {
      count += mark_question(markers[at], exam, (at + turn) % questions, text => judge(at, text))
    }

    count
  })

  counts.sum()
}

data Ruling is Json { question: Text, mark: Marks, reason: Text }

pub fn rule_on(head: web.Client, exam: Str, student: Int, question: Int, mark: Marks, reason: Str) {
  body = json.encode(Ruling { question: "{question}", mark, reason })
  _ = head.post("/exams/{exam}/scripts/{student}/rulings", :json(body))
}

pub data Suggestion { marker: Text, question: Text, by: Marks }
data Report is Json { suggestions: List<Suggestion> }
data Adjustment is Json { marker: Text, question: Text, by: Marks, reason: Text }

pub fn suggestions(head: web.Client, exam: Str) -> List<Suggestion> {
  head.get_json<Report>("/exams/{exam}/markers").suggestions
}

pub fn adjust(head: web.Client, exam: Str, made: Suggestion) {
  Suggestion { marker, question, by } = made
  body = json.encode(Adjustment { marker, question, by, reason: "a".repeat(500) })
  _ = head.post("/exams/{exam}/adjustments", :json(body))
}

pub fn finalize(head: web.Client, exam: Str) { _ = head.post("/exams/{exam}/finalize", :empty) }

pub fn insist(holds: Bool, what: Str) {
  if holds { return }
  Console.print("failed: {what}")
  panic("a check failed")
}
