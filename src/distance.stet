// How far each script's total is from the nearest boundary. That's stored with the script, since
// the queue of second markings is sorted by it.
import ./adjustment { InForce }
import ./answer { Answer }
import ./classes
import ./marks { Marks }
import ./paper { Paper }
import ./placement { Outcome }
import ./state { Script, ScriptKey, Stale, State }
import ./yardstick { awaits_first_mark, is_total, scores_of }

pub const scripts_per_step = 50  // Other writers wait for a step of `refresh_distances`.

// Whether this is how far the student's best total is from the nearest boundary.
pub spec fn is_distance_of(
  paper: Paper,
  in_force: InForce,
  answers: [Answer],
  distance: Marks?,
) -> Bool {
  if awaits_first_mark(answers) { return distance is none }
  any total: Marks {
    is_total(paper, in_force, answers, total)
      and classes.is_distance(paper.classes, total, distance)
  }
}

pub fn distance_of(paper: Paper, in_force: InForce, answers: [Answer]) -> Marks? {
  claim is_distance_of(paper, in_force, answers, result)

  scores = try scores_of(paper, in_force, answers)
  total = paper.rule.total(scores)
  spec now = Outcome { scores, total }
  prove is_total(paper, in_force, answers, now.total)
  classes.distance_to_boundary(paper.classes, total)
}

// Brings the next few of a stale exam's distances up to date. Rewriting them all takes too long for
// the adjustment's own change. This only makes searches quick again, and changes nothing they find.
pub fn refresh_distances(edit state: State, exam: Str) {
  // No script is added or lost, and no answer changes.
  claim every key: ScriptKey {
    identical(state.scripts.row(key)?.answers, (old state).scripts.row(key)?.answers)
  }

  // Nor does anything else of a script change, which the proof of `answers_only_gain` relies on.
  claim every key: ScriptKey {
    if (old state).scripts.row(key) is some(was) {
      state.scripts.row(key) is some(now) and now == Script { ..was, distance: now.distance }
    }
  }

  stale = state.stale.get(exam) else panic("an exam that's due is stale")
  sat = state.exams.get(exam) else panic("an exam is never removed")
  keys = state.scripts.all().under(exam).after((exam, stale.after)).limit(scripts_per_step).keys()
  if sat.is_final or keys.is_empty() { return state.stale.remove(exam) }

  in_force = state.in_force_for(exam)
  for key in keys {
    script = state.scripts.get(key) else panic("a key that was just listed has its script")
    script.insist_fits(sat.paper)
    distance = distance_of(sat.paper, in_force, script.answers)
    if distance != script.distance { state.scripts.put(key, Script { ..script, distance }) }
  }

  (_, last) = keys[keys.size - 1]
  state.stale.put(exam, Stale { after: last, due: stale.due + 1ms })
}
