import ./marks { Marks }

fn read_paper(questions: Str) -> Paper {
  json.decode<PaperForm>(`{"title":"Physics","questions":` + questions + "}").to_paper()
}

test "a question is worth whole or half marks" {
  expect read_paper(`[{"label":"1a","out_of":2.5}]`).questions[0].out_of == 2.5
  out_of = each("2.25", "-1", "200.5")
  expect read_paper(`[{"label":"1a","out_of":` + out_of + "}]") fails json.Error { .. }
}

test "questions that make no sense are refused" {
  questions =
    each("[]", `[{"label":"1","out_of":0}]`, `[{"label":"1","out_of":5},{"label":"1","out_of":6}]`)
  expect read_paper(questions) fails error.Error { status: 400, .. }
}

fn read_rule(rule: Str) -> Rule {
  questions = ["a", "b", "c"].map(label => Question { label, out_of: 10 })
  PaperForm { title: "Physics", questions, rule: json.decode<RuleForm?>(rule) }.to_paper().rule
}

test "a rule names questions by their labels, and with no rule they all count" {
  scores: List<Marks> = [1, 2, 4]
  expect read_rule("null").total(scores) == 7
  expect read_rule(`{"best":1,"questions":["c"],"groups":[{"questions":["b","a"]}]}`).total(scores)
    == 4
}

test "a rule that makes no sense is refused" {
  rule = each(
    `{"questions":["a","b"]}`,
    `{"questions":["a","b","c","d"]}`,
    `{"best":0,"questions":["a","b","c"]}`,
    `{"best":4,"questions":["a","b","c"]}`,
    `{"questions":["a","b","c"],"groups":[{}]}`,
    `{"best":2,"questions":["a","b"],"groups":[{"best":1,"questions":["b","c"]}]}`,
    `{"best":1,"questions":["a","b"` + `,"c"`.repeat(99) + "]}",
    `{"groups":[`.repeat(6) + `{"questions":["a","b","c"]}` + "]}".repeat(6),
  )
  expect read_rule(rule) fails error.Error { status: 400, .. }
}

test "a rule may be six groups deep" {
  rule = `{"groups":[`.repeat(5) + `{"questions":["a","b","c"]}` + "]}".repeat(5)
  expect read_rule(rule).questions() == [0, 1, 2]
}
