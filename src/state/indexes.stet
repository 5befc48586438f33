// The tables' indexes, which the store keeps up to date as rows change.
part of state

pub data ScriptIndexes {
  number: store.Index<(Text, Text)>,  // exam and roll number
  unmarked: store.Index<(Text, Int, Int)>,  // exam, question and place
  marked_once: store.Index<(Text, Int, Int, Int)>,  // exam, question, distance and place
  gaps: store.Index<(Text, Int, Int)>,  // exam, question, and half marks between its two marks
  own_gaps: store.Index<(Text, Int, Text, Int)>,  // the same, with each of its markers
}

pub ScriptIndexes is store.Indexes<ScriptKey, Script> {
  fn add_keys(edit self, key: ScriptKey, script: Script) {
    claim every sought: (Text, Text) {
      @number.has(sought)
        == ((old @number).has(sought) or sought == (key.0, script.roll_for(key.1).number))
    }

    claim every sought: (Text, Int, Int) {
      @gaps.has(sought)
        == ((old @gaps).has(sought)
          or (sought.0 == key.0 and script.has_gap(sought.1, none, sought.2)))
    }

    claim every sought: (Text, Int, Text, Int) {
      @own_gaps.has(sought)
        == ((old @own_gaps).has(sought)
          or (sought.0 == key.0 and script.has_gap(sought.1, sought.2, sought.3)))
    }

    // The store refuses any change that would give two of an exam's scripts one roll number.
    (exam, script_id) = key
    @number.add_unique((exam, script.roll_for(script_id).number))

    for question, each_answer in script.answers {
      invariant every sought: (Text, Int, Int) {
        @gaps.has(sought)
          == ((old @gaps).has(sought)
            or (sought.0 == exam
              and sought.1 < question
              and script.has_gap(sought.1, none, sought.2)))
      }

      invariant every sought: (Text, Int, Text, Int) {
        @own_gaps.has(sought)
          == ((old @own_gaps).has(sought)
            or (sought.0 == exam
              and sought.1 < question
              and script.has_gap(sought.1, sought.2, sought.3)))
      }

      match each_answer {
        :unmarked => @unmarked.add((exam, question, script.place_in(question)))
        :once(_) => if script.distance is some(distance) {
          @marked_once.add((exam, question, distance.units, script.place_in(question)))
        }
        :blank | :twice(_, _) | :ruled(_) => {}
      }

      if each_answer.pair() is some((first, second)) {
        gap = halves_apart(first.mark, second.mark)
        @gaps.add((exam, question, gap))
        @own_gaps.add((exam, question, first.marker, gap))
        @own_gaps.add((exam, question, second.marker, gap))
      }
    }
  }
}

pub data ClaimIndexes { answer: store.Index<AnswerKey> }

pub ClaimIndexes is store.Indexes<Text, Claim> {
  // The store refuses any change that would give one answer to two markers.
  fn add_keys(edit self, _marker: Text, held: Claim) { @answer.add_unique(held.answer()) }
}

pub data HandedBackIndexes { turn: store.Index<(Text, Int, Text)> }  // exam, question and turn

pub HandedBackIndexes is store.Indexes<AnswerKey, Text> {
  fn add_keys(edit self, key: AnswerKey, turn: Text) {
    (exam, _, question) = key
    @turn.add((exam, question, turn))
  }
}

pub data StaleIndexes { due: store.Due }

pub StaleIndexes is store.Indexes<Text, Stale> {
  fn add_keys(edit self, _exam: Text, stale: Stale) { @due.add(stale.due) }
}
