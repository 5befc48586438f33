// The placements: each student's status, class, total and range.
part of reports

// The class and the numbers are null until every answer has its first mark.
data Placement {
  student: Text,
  status: Status,
  class: Text?,
  total: Marks?,
  low: Marks?,
  high: Marks?,
}

Placement is Json { writes_null = true }

fn placement_of(yardstick: Yardstick, is_final: Bool, student: Str, script: Script) -> Placement {
  // The numbers and the class are those of this script's stored marks, as adjusted.
  claim result.student == student
  claim (result.status is :first_marking) == awaits_first_mark(script.answers)
  claim match (result.class, result.total, result.low, result.high) {
    (some(class), some(total), some(low), some(high)) => is_total(
      yardstick.paper, yardstick.in_force, script.answers, total,
    )
      and yardstick.is_range(script.answers, low, high)
      and class == yardstick.paper.classes[class_of(yardstick.paper.classes, total)].name
    (none, none, none, none) => result.status is :first_marking
    else => false
  }

  // A student is shown as settled or final just when no second marks within the margins could move
  // them to another class.
  claim if result.total is some(total) {
    (result.status is :settled | :final)
      == yardstick.is_sure_of(script.answers, class_of(yardstick.paper.classes, total))
  }

  claim if result.status is :settled | :final { (result.status is :final) == is_final }

  // A placement is never shown as final while its range crosses a boundary.
  claim if result.status is :final {
    result.low is some(low)
      and result.high is some(high)
      and every at in 1..yardstick.paper.classes.size {
        not (low < yardstick.paper.classes[at].from <= high)
      }
  }

  standing = yardstick.standing(script.answers)
  Placement {
    student,
    status: placement.status(standing, is_final),
    class: standing.map(it => yardstick.paper.classes[it.class].name),
    total: standing?.total,
    low: standing?.low,
    high: standing?.high,
  }
}

data Placements is Json { placements: List<Placement>, next: Text? }

fn list_placements(_: Staff<Text>, request: Request, exam: Str, wanted: PageWanted) -> Placements {
  database.read(request, state => {
    var margins = Margins(state, exam)
    is_final = state.exam(exam).is_final
    rows = state.scripts.all_by(it => it.number).under(exam)
    page = rows.page(wanted.from, wanted.limit, ((_, script_id), script) => {
      student = script.roll_for(script_id).number
      placement_of(margins.yardstick(script.answers), is_final, student, script)
    })

    Placements { placements: page.items, next: page.next }
  })
}
