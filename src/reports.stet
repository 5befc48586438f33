// The head teacher's reports. These are the only routes whose replies hold a mark.
import error
import json { Json }
import server/http { Request, Staff }
import server/verbs { Verbs }
import ./answer { Answer, Ruling }
import ./classes { class_of }
import ./dispute
import ./harshness { Percent, Record }
import ./margins { Margins }
import ./marks { Mark, Marks }
import ./paging { PageWanted }
import ./paper { Paper }
import ./placement { Status }
import ./shortfall { Shortfalls }
import ./state { Script, database }
import ./yardstick { Yardstick, awaits_first_mark, is_total }

pub fn add_routes(edit router: http.Router<Text>) {
  claim before http.Router.adds(_, route, _) { route.entry is :staff }

  router.read("GET /exams/:exam/placements", list_placements)
  router.read("GET /exams/:exam/disputes", list_disputes)
  router.read("GET /exams/:exam/scripts/:student", show_script)
  router.read("GET /exams/:exam/markers", list_tendencies)
  router.read("GET /exams/:exam/progress", show_progress)
}

// The class and the numbers are null until every answer has its first mark.
data Placement {
  student: Text,
  status: Status,
  class: Text?,
  total: Marks?,
  low: Marks?,
  high: Marks?,
}

Placement is Json { writes_null = true }

fn placement_of(yardstick: Yardstick, is_final: Bool, student: Str, script: Script) -> Placement {
  // The numbers and the class are those of this script's stored marks, as adjusted.
  claim result.student == student
  claim (result.status is :first_marking) == awaits_first_mark(script.answers)
  claim match (result.class, result.total, result.low, result.high) {
    (some(class), some(total), some(low), some(high)) => is_total(
      yardstick.paper, yardstick.in_force, script.answers, total,
    )
      and yardstick.is_range(script.answers, low, high)
      and class == yardstick.paper.classes[class_of(yardstick.paper.classes, total)].name
    (none, none, none, none) => result.status is :first_marking
    else => false
  }

  // A student is shown as settled or final just when no second marks within the margins could move
  // them to another class.
  claim if result.total is some(total) {
    (result.status is :settled | :final)
      == yardstick.is_sure_of(script.answers, class_of(yardstick.paper.classes, total))
  }

  claim if result.status is :settled | :final { (result.status is :final) == is_final }

  // A placement is never shown as final while its range crosses a boundary.
  claim if result.status is :final {
    result.low is some(low)
      and result.high is some(high)
      and every at in 1..yardstick.paper.classes.size {
        not (low < yardstick.paper.classes[at].from <= high)
      }
  }

  standing = yardstick.standing(script.answers)
  Placement {
    student,
    status: placement.status(standing, is_final),
    class: standing.map(it => yardstick.paper.classes[it.class].name),
    total: standing?.total,
    low: standing?.low,
    high: standing?.high,
  }
}

data Placements is Json { placements: List<Placement>, next: Text? }

fn list_placements(_: Staff<Text>, request: Request, exam: Str, wanted: PageWanted) -> Placements {
  database.read(request, state => {
    var margins = Margins(state, exam)
    is_final = state.exam(exam).is_final
    rows = state.scripts.all_by(it => it.number).under(exam)
    page = rows.page(wanted.from, wanted.limit, ((_, script_id), script) => {
      student = script.roll_for(script_id).number
      placement_of(margins.yardstick(script.answers), is_final, student, script)
    })

    Placements { placements: page.items, next: page.next }
  })
}

data Dispute { student: Text, questions: List<Text> }
data Disputes is Json { disputes: List<Dispute>, next: Text? }

fn list_disputes(_: Staff<Text>, request: Request, exam: Str, wanted: PageWanted) -> Disputes {
  database.read(request, state => {
    (paper, in_force) = (state.exam(exam).paper, state.in_force_for(exam))
    rows = state.scripts.all_by(it => it.number).under(exam)
    page = rows.page<Dispute>(wanted.from, wanted.limit, ((_, script_id), script) => {
      questions =
        dispute.disputed(paper, in_force, script.answers).map<Text>(at => paper.questions[at].label)
      if questions.is_empty() { return none }
      Dispute { student: script.roll_for(script_id).number, questions }
    })

    Disputes { disputes: page.items, next: page.next }
  })
}

data GivenMark { marker: Text, mark: Mark, adjusted: Mark }

data MarkedAnswer {
  question: Text,
  text: Text,
  marks: List<GivenMark>,
  rulings: List<Ruling>,
  is_counted: Bool,
  awaits_second_marking: Bool,
}

data MarkedScript is Json { placement: Placement, entered_as: Text, answers: List<MarkedAnswer> }

// Shows how one student's placement came about.
fn show_script(_: Staff<Text>, request: Request, exam: Str, student: Str) -> MarkedScript {
  database.read(request, state => {
    var margins = Margins(state, exam)
    is_final = state.exam(exam).is_final
    (script_id, script) = error.found(state.find_script(exam, student))
    yardstick = margins.yardstick(script.answers)
    counted = yardstick.counted(script.answers)
    ordered = yardstick.second_markings(script.answers)

    var answers = List<MarkedAnswer>()
    for at, answer in script.answers {
      if answer is :blank { continue }
      question = yardstick.paper.questions[at]
      answers.push(MarkedAnswer {
        question: question.label,
        text: state.text_of((exam, script_id, at)),
        marks: answer.markings().map(it => GivenMark {
          marker: it.marker,
          mark: it.mark,
          adjusted: yardstick.in_force.mark(it, at, question.out_of),
        }),
        rulings: answer.rulings(),
        is_counted: counted.has(at),
        awaits_second_marking: ordered.has(at),
      })
    }

    MarkedScript {
      placement: placement_of(yardstick, is_final, student, script),
      entered_as: script.roll_for(script_id).entered_as,
      answers,
    }
  })
}

data ShownShortfall { pairs: Size, shortfall: Marks }

// `margins` has their own margin on each question that they've marked, by its label, and
// `shortfalls` goes by label too.
data Tendency {
  marker: Text,
  name: Text,
  marked: Int,
  compared: Int,
  harshness: Percent?,
  one_sided: Bool,
  margins: Map<Text, Mark>,
  shortfalls: Map<Text, ShownShortfall>,
}

Tendency is Json { writes_null = true }

data Suggestion { marker: Text, question: Text, by: Marks }
data Tendencies is Json { markers: List<Tendency>, suggestions: List<Suggestion> }

// The harshest come first, and those who can't be compared yet come last.
fn list_tendencies(_: Staff<Text>, request: Request, exam: Str) -> Tendencies {
  (records, suggestions) = database.read(request, state => {
    var margins = Margins(state, exam), found = Map<Text, Record>()
    var shortfalls = List.filled(margins.paper.questions.size, Shortfalls {})
    for row in state.scripts.all().under(exam) {
      for at, answer in row.value().answers {
        out_of = margins.paper.questions[at].out_of
        harshness.add_answer(edit found, answer, at, out_of)
        shortfalls[at].add(answer, margins.in_force, at, out_of)
      }
    }

    rows = found.map(
      (marker, record) => (
        copy marker,
        record,
        own_margins(edit margins, marker, record),
        own_shortfalls(margins.paper, shortfalls, marker),
      )
    )
    (rows, if state.exam(exam).is_final { [] } else { suggestions_from(margins, shortfalls) })
  })

  accounts = database.members()
  var markers = records.map(((marker, record, margins, shortfalls)) => Tendency {
    marker,
    name: accounts.get(marker)?.name else panic("a marker's account is never removed"),
    marked: record.marked,
    compared: record.compared,
    harshness: record.harshness(),
    one_sided: record.is_one_sided(),
    margins,
    shortfalls,
  })

  markers.sort_by(it => (it.harshness is none, -(it.harshness?.units else 0), it.name[..]))
  Tendencies { markers, suggestions }
}

fn own_margins(edit margins: Margins, marker: Str, record: Record) -> Map<Text, Mark> {
  var by_label = Map<Text, Mark>()
  for at in record.questions.keys().sorted() {
    margin = margins.of_marker(at, marker)
    by_label[margins.paper.questions[at].label] = margin
  }

  by_label
}

fn own_shortfalls(
  paper: Paper,
  shortfalls: [Shortfalls],
  marker: Str,
) -> Map<Text, ShownShortfall> {
  var by_label = Map<Text, ShownShortfall>()
  for at, question in paper.questions {
    own = shortfalls[at].by_marker.get(marker) else continue
    by_label[question.label] = ShownShortfall { pairs: own.pairs, shortfall: own.average() }
  }

  by_label
}

fn suggestions_from(margins: Margins, shortfalls: [Shortfalls]) -> List<Suggestion> {
  var suggestions = List<Suggestion>()
  for at, question in margins.paper.questions {
    (marker, further) = shortfalls[at].suggestion() else continue
    by = margins.in_force.by(at, marker) + further
    suggestions.push(Suggestion { marker, question: question.label, by })
  }

  suggestions
}

data QuestionProgress {
  question: Text,
  margin: Mark,
  awaiting_first: Int = 0,
  awaiting_second: Int = 0,
  marked_twice: Int = 0,
}

data Progress is Json { students: Int = 0, settled: Int = 0, questions: List<QuestionProgress> }

// Shows where markers are needed. An answer that someone holds still awaits its mark.
fn show_progress(_: Staff<Text>, request: Request, exam: Str) -> Progress {
  database.read(request, state => {
    var margins = Margins(state, exam)
    questions = List.filled_by(margins.of_questions.size, at => QuestionProgress {
      question: margins.paper.questions[at].label,
      margin: margins.of_questions[at],
    })

    var progress = Progress { questions }
    for row in state.scripts.all().under(exam) {
      answers = row.value().answers
      progress.add(margins.yardstick(answers), answers)
    }

    progress
  })
}

fn Progress.add(edit self, yardstick: Yardstick, answers: [Answer]) {
  @students += 1
  if yardstick.is_settled(answers) { @settled += 1 }
  for at in yardstick.second_markings(answers) { @questions[at].awaiting_second += 1 }
  for at, answer in answers {
    if answer is :unmarked { @questions[at].awaiting_first += 1 }
    if answer.pair() is not none { @questions[at].marked_twice += 1 }
  }
}
