// The routes for exams.
import json { Json }
import server/http { Created, Reply, Request, Response, Staff }
import server/verbs { Verbs }
import ./paper { PaperForm }
import ./state { database, Exam }

pub fn add_routes(edit router: http.Router<Text>) { router.write("POST /exams", create) }

data NewExam is Json { id: Text }

fn create(head: Staff<Text>, request: Request, form: PaperForm) -> Response {
  paper = form.to_paper()
  database.write(request, head, (state, tx) => {
    id = tx.new_id()
    state.exams.insert(id, Exam { paper })
    Created(NewExam { id }).respond()
  })
}
