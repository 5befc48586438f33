// The search for a second marking, or for an answer that was handed back. It can take too long for
// a change, so it's done in a read, and `queue.claim_answer` checks what it finds.
import error
import ./distance { distance_of }
import ./margins { Margins }
import ./queue
import ./state { AnswerKey, State }

// How far one claim's search has come. If someone else takes what it `found`, it carries on without
// looking at any script again, so that a marker can't keep losing to others who search beside them.
// In a stale exam it also keeps the order that it `sorted` the scripts into, which is costly.
pub data Search {
  found: Text? = none,
  tried: Set<Text> = Set(),
  sorted: Frozen<List<Text>> = Frozen.of([]),
}

// Who is asking, when, and for which question.
data Asking { marker: Str, now: Moment, question: Size }

// Finds the script that's nearest to a boundary, of those whose answer this marker may mark again.
// Answers that were handed back come last, and take turns, so that one that nobody can mark holds
// up no other.
pub fn Search.next(self, state: State, exam: Str, label: Str, marker: Str, now: Moment) -> Search {
  var margins = Margins(state, exam)
  asking = Asking { marker, now, question: error.found(margins.paper.position_of(label)) }
  var search = Search { ..self, found: none }
  if not search.finds_nearest(edit margins, asking) {
    _ = search.finds_handed_back(edit margins, asking)
  }

  search
}

fn Search.finds_nearest(edit self, edit margins: Margins, asking: Asking) -> Bool {
  (state, exam) = (margins.state, margins.exam)
  if not state.stale.has(exam) {
    rows = state.scripts.all_by(it => it.marked_once).under((exam, asking.question))
    return rows.any(row => @finds_unless_handed_back(edit margins, asking, row.key().1))
  }

  // The stored order is out of date, so it goes by its own. That's empty at first, and later lacks
  // any scripts that have joined the queue, so it sorts again before it gives up.
  if @finds_among_sorted(edit margins, asking) { return true }
  @sorted = Frozen.of(sort_afresh(margins, asking.question))
  @finds_among_sorted(edit margins, asking)
}

fn Search.finds_among_sorted(edit self, edit margins: Margins, asking: Asking) -> Bool {
  script_ids = @sorted
  script_ids.value.any(script_id => @finds_unless_handed_back(edit margins, asking, script_id))
}

fn Search.finds_handed_back(edit self, edit margins: Margins, asking: Asking) -> Bool {
  (state, exam) = (margins.state, margins.exam)
  rows = state.handed_back.all_by(it => it.turn).under((exam, asking.question))
  rows.any(row => @finds(edit margins, asking, (margins.exam, row.key().1, asking.question)))
}

fn Search.finds_unless_handed_back(
  edit self,
  edit margins: Margins,
  asking: Asking,
  script_id: Str,
) -> Bool {
  key: AnswerKey = (margins.exam, script_id, asking.question)
  not margins.state.handed_back.has(key) and @finds(edit margins, asking, key)
}

// Tries one answer, unless this search already has.
fn Search.finds(edit self, edit margins: Margins, asking: Asking, key: AnswerKey) -> Bool {
  proved require key.0 == margins.exam

  (_, script_id, _) = key
  if @tried.has(script_id) { return false }
  @tried.add(script_id)
  if not queue.may_hand_out(edit margins, key, asking.marker, asking.now) { return false }
  @found = script_id
  true
}

// The ids of the scripts in `marked_once`, in the order that it would have if their distances were
// up to date.
fn sort_afresh(margins: Margins, question: Size) -> List<Text> {
  rows = margins.state.scripts.all_by(it => it.marked_once).under((margins.exam, question))
  places = rows.map(row => {
    (_, script_id) = row.key()
    (_, _, _, place) = row.walk_key()
    distance = row.read(script => distance_of(margins.paper, margins.in_force, script.answers))
      else panic("an adjustment leaves a script with a total")
    (distance.units, place, script_id)
  })

  places.sorted().map(((_, _, script_id)) => copy script_id)
}
