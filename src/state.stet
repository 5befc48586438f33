// The stored data, and the rules that every change to it has to pass.
import error
import server/saved_state { Tx }
import server/store
import ./answer { Answer }
import ./paper { Paper }

// The head teacher's role. Everyone else who can sign in is a marker.
pub const head_role = 1

pub data Exam { paper: Paper }

// What one student handed in, with an answer for each of the paper's questions, in its order.
pub data Script { answers: List<Answer> }

pub type ScriptKey = (Text, Text)       // exam and student
pub type AnswerKey = (Text, Text, Int)  // exam, student and question

pub type State {
  pub exams: store.Table<Text, Exam> = store.Table(),
  pub scripts: store.Table<ScriptKey, Script> = store.Table(),

  // What the students wrote is most of the data, and is only read when it's marked.
  pub texts: store.Table<AnswerKey, Text, store.OnDisk> = store.Table(),
}

pub State is store.Tables

pub const database = saved_state.Database<State>.new()

// Fails with 404 if there's no such exam.
pub fn State.exam(self, id: Str) -> Exam { error.found(@exams.get(id)) }

pub State is saved_state.Stored {
  keeps_members = true

  fn rules(before: State, after: State, edit tx: Tx) {
    State { exams, scripts, texts } = after  // A new table won't compile until it's listed here.

    is_head = tx.role >= head_role
    set_by_head = exams.all_changes(before.exams, (_, _, _) => is_head)
      and scripts.all_changes(before.scripts, (_, _, _) => is_head)
      and texts.all_changes(before.texts, (_, _, _) => is_head)
    tx.guard_rule("only the head teacher sets exams and enters scripts", set_by_head)
  }
}
