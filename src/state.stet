// The stored data. This file has the tables, and its parts have the rest.
part state/rows, state/indexes, state/lookups, state/rules, state/finality

import error
import random
import server/saved_state { Tx }
import server/store
import ./adjustment { Adjustment, InForce }
import ./answer { Answer }
import ./margins { Margins, is_sure, sure_by }
import ./marks { Marks, halves_apart }
import ./paper { Paper }
import ./tally { Tally, keeps_tally }
import ./yardstick { Yardstick }

// The head teacher's role. Everyone else who can sign in is a marker.
pub const head_role = 1

pub type State {
  pub exams: store.Table<Text, Exam> = store.Table(),
  pub scripts: store.Table<ScriptKey, Script, store.InMemory, ScriptIndexes> = store.Table(),

  // These are keyed by marker, since each holds one answer at a time.
  pub claims: store.Table<Text, Claim, store.InMemory, ClaimIndexes> = store.Table(),

  // The answers that wait at the back of the queue, until their next mark or a ruling. Each has a
  // turn, which is an id that sorts after those of the answers that were handed back before it.
  pub handed_back: store.Table<AnswerKey, Text, store.InMemory, HandedBackIndexes> = store.Table(),

  // What the students wrote is most of the data, and is only read when it's marked.
  pub texts: store.Table<AnswerKey, Text, store.OnDisk> = store.Table(),

  // Every adjustment that was made, by its exam and how many that exam had before it.
  pub adjustments: store.Table<(Text, Int), Adjustment> = store.Table(),

  // What each exam's adjustments come to. An exam that never had one has no row.
  pub in_force: store.Table<Text, Frozen<InForce>> = store.Table(),

  // The gaps between adjusted marks, for each exam and question that has had an adjustment.
  pub tallies: store.Table<(Text, Int), Frozen<Tally>> = store.Table(),

  // The exams whose scripts' distances are still being brought up to date.
  pub stale: store.Table<Text, Stale, store.InMemory, StaleIndexes> = store.Table(),

  // How many changes have edited each exam's answers or adjustments.
  revisions: store.Table<Text, Int> = store.Table(),
}

pub State is store.Tables

pub const database = saved_state.Database<State>.new()
