import server/scenarios { anonymous }
import ./center { hire, physics, signed_in, with_server }

with scenarios

test "the head teacher sets an exam, and nobody else can" {
  with_server(() => {
    head = signed_in("head")
    expect head.post("/exams", physics).status() == 201
    expect hire(head, "asha").post("/exams", physics).status() == 403
    expect anonymous().post("/exams", physics).status() == 401
  })
}

test "a paper that makes no sense is refused" {
  with_server(() => {
    expect signed_in("head").post("/exams", physics.replace("10", "0")).status() == 400
  })
}

test "a marker finds the newest exam and reads its paper" {
  with_server(() => {
    head = signed_in("head")
    _ = head.post("/exams", physics.replace("Physics", "Chemistry"))
    _ = head.post("/exams", physics)

    asha = hire(head, "asha")
    first = asha.get("/exams?limit=1")
    paper = asha.get("/exams/{first.text_at("exams.0.id")}")
    expect paper.text_at("title") == "Physics" and paper.int_at("rule.best") == 2
    expect asha.get("/exams?from={first.text_at("next")}").text_at("exams.0.title") == "Chemistry"
    expect asha.get("/exams/unknown").status() == 404
  })
}
