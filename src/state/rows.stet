// The rows of the tables, and their keys.
part of state

pub type Exam {
  pub readonly paper: Paper,
  pub readonly is_final: Bool = false,
  is_final_by_own_margins: Bool = false,
}

pub Exam is store.Row

pub fn Exam.new(take paper: Paper) -> Exam {
  proved require paper.rule.counts_each_once()

  Exam { paper }
}

// An exam that was finalized before markers had margins of their own keeps the ranges that it had.
pub fn Exam.uses_own_margins(self) -> Bool { not @is_final or @is_final_by_own_margins }

// The roll number that a script goes by, and the one that it was first entered under.
pub data Roll { number: Text, entered_as: Text }

// What one student handed in, with an answer for each of the paper's questions, in its order.
// `draw` is random, and seeds its places in the queue. Second markings go by `distance` first,
// which is from the total to the nearest boundary, and is none until there's a total. After an
// adjustment it's out of date for as long as `State.stale` says.
pub data Script { answers: List<Answer>, draw: Int, distance: Marks? = none, roll: Roll? = none }

// A script from before there were corrections has no `roll`, and its id is its roll number.
pub fn Script.roll_for(self, script_id: Str) -> Roll {
  @roll else Roll { number: script_id, entered_as: script_id }
}

// Each question has a random order of its own, so that a marker can't work out the student from the
// roll, or match up one student's answers.
fn Script.place_in(self, question: Size) -> Int {
  var rng = random.stream(@draw, question)
  rng.below(1 << 62)
}

// A ruling counts as a mark here.
pub fn Script.has_marks(self) -> Bool { @answers.any(it => it is not :blank | :unmarked) }

pub fn Script.fits(self, paper: Paper) -> Bool {
  @answers.size == paper.questions.size
    and every at in 0..@answers.size { @answers[at].is_within(paper.questions[at].out_of) }
}

// This never panics, since `scripts_fit` holds at every write. But the proof of that rule starts
// from any stored rows at all, so code that edits a script has to call this to show that it began
// with one that fits.
pub fn Script.insist_fits(self, paper: Paper) {
  if not @fits(paper) { panic("a stored script fits its paper") }
}

pub spec fn Script.has_gap(self, question: Int, marker: Str?, halves: Int) -> Bool {
  0 <= question < @answers.size and @answers[question].has_gap(marker, halves)
}

// A marker's hold on one answer, which keeps other markers from getting it.
pub data Claim { id: Text, exam: Text, script_id: Text, question: Size, until: Moment }
pub Claim is store.Row { script_id as "student" }

pub fn Claim.answer(self) -> AnswerKey { (@exam, @script_id, @question) }

// A script's id never changes, so a roll number is corrected without moving anything. Look a roll
// number up with `State.find_script`, and never use one as an id.
pub type ScriptKey = (Text, Text)       // exam and script id
pub type AnswerKey = (Text, Text, Int)  // exam, script id and question

// The scripts that come `after` this id may have their distance from before an adjustment.
pub data Stale { after: Text = "", due: Moment }
