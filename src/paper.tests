fn read_paper(questions: Str) -> Paper {
  json.decode<PaperForm>(`{"title":"Physics","questions":` + questions + "}").to_paper()
}

test "a question is worth whole or half marks" {
  expect read_paper(`[{"label":"1a","out_of":2.5}]`).questions[0].out_of == 2.5
  out_of = each("2.25", "-1", "200.5")
  expect read_paper(`[{"label":"1a","out_of":` + out_of + "}]") fails json.Error { .. }
}

test "questions that make no sense are refused" {
  questions =
    each("[]", `[{"label":"1","out_of":0}]`, `[{"label":"1","out_of":5},{"label":"1","out_of":6}]`)
  expect read_paper(questions) fails error.Error { status: 400, .. }
}
