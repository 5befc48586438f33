// The markers report: how each marker compares with the others, and whom to adjust.
part of reports

data ShownShortfall { pairs: Size, shortfall: Marks }

// `margins` has their own margin on each question that they've marked, by its label, and
// `shortfalls` goes by label too.
data Tendency {
  marker: Text,
  name: Text,
  marked: Int,
  compared: Int,
  harshness: Percent?,
  one_sided: Bool,
  margins: Map<Text, Mark>,
  shortfalls: Map<Text, ShownShortfall>,
}

Tendency is Json { writes_null = true }

data Suggestion { marker: Text, question: Text, by: Marks }
data Tendencies is Json { markers: List<Tendency>, suggestions: List<Suggestion> }

// What an exam's marks show of one marker.
data Findings {
  marker: Text,
  record: Record,
  own_margins: Map<Text, Mark>,
  own_shortfalls: Map<Text, ShownShortfall>,
}

// The harshest come first, and those who can't be compared yet come last.
fn list_tendencies(_: Staff<Text>, request: Request, exam: Str) -> Tendencies {
  (findings, suggestions) = database.read(request, state => compare_markers(state, exam))

  // The accounts are read second, so that they have everyone whose marks were found.
  accounts = database.members()
  var markers = findings.map(found => Tendency {
    marker: found.marker,
    name: accounts.get(found.marker)?.name else panic("a marker's account is never removed"),
    marked: found.record.marked,
    compared: found.record.compared,
    harshness: found.record.harshness(),
    one_sided: found.record.is_one_sided(),
    margins: found.own_margins,
    shortfalls: found.own_shortfalls,
  })

  markers.sort_by(it => (it.harshness is none, -(it.harshness?.units else 0), it.name[..]))
  Tendencies { markers, suggestions }
}

fn compare_markers(state: State, exam: Str) -> (List<Findings>, List<Suggestion>) {
  var margins = Margins(state, exam), records = Map<Text, Record>()
  var shortfalls = List.filled(margins.paper.questions.size, Shortfalls {})  // for each question
  for row in state.scripts.all().under(exam) {
    for at, answer in row.value().answers {
      out_of = margins.paper.questions[at].out_of
      harshness.count_marks(edit records, answer, at, out_of)
      shortfalls[at].add(answer, margins.in_force, at, out_of)
    }
  }

  findings = records.map((marker, record) => Findings {
    marker,
    record,
    own_margins: own_margins(edit margins, marker, record),
    own_shortfalls: own_shortfalls(margins.paper, shortfalls, marker),
  })

  (findings, if state.exam(exam).is_final { [] } else { suggestions_from(margins, shortfalls) })
}

fn own_margins(edit margins: Margins, marker: Str, record: Record) -> Map<Text, Mark> {
  var by_label = Map<Text, Mark>()
  for at in record.questions.keys().sorted() {
    margin = margins.of_marker(at, marker)
    by_label[margins.paper.questions[at].label] = margin
  }

  by_label
}

fn own_shortfalls(
  paper: Paper,
  shortfalls: [Shortfalls],
  marker: Str,
) -> Map<Text, ShownShortfall> {
  var by_label = Map<Text, ShownShortfall>()
  for at, question in paper.questions {
    own = shortfalls[at].by_marker.get(marker) else continue
    by_label[question.label] = ShownShortfall { pairs: own.pairs, shortfall: own.average() }
  }

  by_label
}

fn suggestions_from(margins: Margins, shortfalls: [Shortfalls]) -> List<Suggestion> {
  var suggestions = List<Suggestion>()
  for at, question in margins.paper.questions {
    (marker, further) = shortfalls[at].suggestion() else continue
    by = margins.in_force.by(at, marker) + further
    suggestions.push(Suggestion { marker, question: question.label, by })
  }

  suggestions
}
