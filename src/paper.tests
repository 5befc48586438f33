import ./marks { Marks }

fn read_paper(questions: Str) -> Paper {
  start = `{"title":"Physics","classes":[{"name":"All","from":0}],"questions":`
  json.decode<PaperForm>(start + questions + "}").to_paper()
}

test "a question is worth whole or half marks" {
  expect read_paper(`[{"label":"1a","out_of":2.5}]`).questions[0].out_of == 2.5
  out_of = each("2.25", "-1", "200.5")
  expect read_paper(`[{"label":"1a","out_of":` + out_of + "}]") fails json.Error { .. }
}

test "questions that make no sense are refused" {
  questions =
    each("[]", `[{"label":"1","out_of":0}]`, `[{"label":"1","out_of":5},{"label":"1","out_of":6}]`)
  expect read_paper(questions) fails error.Error { status: 400, .. }
}

fn three_questions(rule: Str, classes: Str = `[{"name":"All","from":0}]`) -> Paper {
  form = PaperForm {
    title: "Physics",
    questions: ["a", "b", "c"].map(label => Question { label, out_of: 10 }),
    rule: json.decode<RuleForm?>(rule),
    classes: json.decode<List<Class>>(classes),
  }

  form.to_paper()
}

fn read_rule(rule: Str) -> Rule { three_questions(rule).rule }

test "a rule names questions by their labels, and with no rule they all count" {
  scores: List<Marks> = [1, 2, 4]
  expect read_rule("null").total(scores) == 7
  expect read_rule(`{"best":1,"questions":["c"],"groups":[{"questions":["b","a"]}]}`).total(scores)
    == 4
}

test "a rule that makes no sense is refused" {
  rule = each(
    `{"questions":["a","b"]}`,
    `{"questions":["a","b","c","d"]}`,
    `{"best":0,"questions":["a","b","c"]}`,
    `{"best":4,"questions":["a","b","c"]}`,
    `{"questions":["a","b","c"],"groups":[{}]}`,
    `{"best":2,"questions":["a","b"],"groups":[{"best":1,"questions":["b","c"]}]}`,
    `{"best":1,"questions":["a","b"` + `,"c"`.repeat(99) + "]}",
    `{"groups":[`.repeat(6) + `{"questions":["a","b","c"]}` + "]}".repeat(6),
  )
  expect read_rule(rule) fails error.Error { status: 400, .. }
}

test "a rule may be six groups deep" {
  rule = `{"groups":[`.repeat(5) + `{"questions":["a","b","c"]}` + "]}".repeat(5)
  expect read_rule(rule).questions() == [0, 1, 2]
}

test "a paper reads back as it was written" {
  paper = three_questions(`{"best":1,"questions":["c"],"groups":[{"questions":["b","a"]}]}`)
  expect paper.to_form().to_paper() == paper
}

const best_two = `{"best":2,"questions":["a","b","c"]}`

test "classes may come in any order" {
  paper = three_questions(best_two, `[{"name":"A","from":20},{"name":"B","from":0}]`)
  expect paper.classes.map(it => it.name) == ["B", "A"]
}

test "classes that make no sense are refused" {
  written = each(
    "[]",
    `[{"name":"A","from":5}]`,
    `[{"name":"A","from":0},{"name":"B","from":-1}]`,
    `[{"name":"A","from":0},{"name":"B","from":0}]`,
    `[{"name":"A","from":0},{"name":"A","from":5}]`,
    `[{"name":"A","from":0},{"name":"B","from":20.5}]`,
  )
  expect three_questions(best_two, written) fails error.Error { status: 400, .. }
}

test "a class may start at full marks, which go by what each question is worth" {
  var form = PaperForm {
    title: "Chemistry",
    questions: [Question { label: "a", out_of: 10 }, Question { label: "b", out_of: 4.5 }],
    rule: none,
    classes: [Class { name: "B", from: 0 }, Class { name: "A", from: 14.5 }],
  }

  expect form.to_paper() succeeds
  form.classes[1].from = 14.75
  expect form.to_paper() fails error.Error { status: 400, .. }
}
