// The stored data, and the rules that every change to it has to pass.
import server/saved_state { Tx }
import server/store
import ./paper { Paper }

// The head teacher's role. Everyone else who can sign in is a marker.
pub const head_role = 1

pub data Exam { paper: Paper }

pub type State { pub exams: store.Table<Text, Exam> = store.Table() }
pub State is store.Tables

pub const database = saved_state.Database<State>.new()

pub State is saved_state.Stored {
  keeps_members = true

  fn rules(before: State, after: State, edit tx: Tx) {
    State { exams } = after  // A new table won't compile until it's listed here.

    set_by_head = exams.all_changes(before.exams, (_, _, _) => tx.role >= head_role)
    tx.guard_rule("only the head teacher changes an exam", set_by_head)
  }
}
