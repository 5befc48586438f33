import server/scenarios { anonymous }
import ./center { signed_in, with_server }

with scenarios

const physics = `{"title":"Physics","questions":[{"label":"1","out_of":10}]}`

test "the head teacher sets an exam, and a stranger can't" {
  with_server(() => {
    expect signed_in("head").post("/exams", physics).status() == 201
    expect anonymous().post("/exams", physics).status() == 401
  })
}

test "a paper that makes no sense is refused" {
  with_server(() => {
    expect signed_in("head").post("/exams", physics.replace("10", "0")).status() == 400
  })
}
