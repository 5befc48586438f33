// The routes for exams.
import json { Json }
import server/http { Created, Reply, Request, Response, SignedIn, Staff }
import server/verbs { Verbs }
import ./paging { PageWanted }
import ./paper { PaperForm, Question, RuleForm }
import ./state { database, Exam, head_role }

pub fn add_routes(edit router: http.Router<Text>) {
  router.write("POST /exams", create)
  router.read("GET /exams", list)
  router.read("GET /exams/:exam", show)
  router.write("POST /exams/:exam/finalize", finalize)
}

data NewExam is Json { id: Text }

fn create(head: Staff<Text>, request: Request, form: PaperForm) -> Response {
  paper = form.to_paper()
  database.write(request, head, (state, tx) => {
    id = tx.new_id()
    state.exams.insert(id, Exam(paper))
    Created(NewExam { id }).respond()
  })
}

data Listed is Json { id: Text, title: Text, is_final: Bool }
data Exams is Json { exams: List<Listed>, next: Text? }

fn list(_: SignedIn<Text>, request: Request, wanted: PageWanted) -> Exams {
  database.read(request, state => {
    newest_first = state.exams.all().reversed()
    page = newest_first.page(wanted.from, wanted.limit, (id, exam) => Listed {
      id,
      title: exam.paper.title,
      is_final: exam.is_final,
    })

    Exams { exams: page.items, next: page.next }
  })
}

// This has no classes, since their boundaries would help a marker guess a first mark.
data MarkersPaper is Json { title: Text, questions: List<Question>, rule: RuleForm? }

fn show(caller: SignedIn<Text>, request: Request, exam: Str) -> Response {
  form = database.read(request, state => state.exam(exam).paper.to_form())
  body = {
    if caller.role >= head_role {
      json.encode_deep(form)
    } else {
      json.encode_deep(MarkersPaper {
        title: form.title,
        questions: form.questions,
        rule: form.rule,
      })
    }
  } catch _ {
    panic("a paper's rule is at most 6 deep")
  }

  http.json(200, body)
}

fn finalize(head: Staff<Text>, request: Request, exam: Str) -> Response {
  settled = database.read(request, state => state.check_all_settled(exam))
  database.write(request, head, (state, _) => {
    state.finalize(settled)
    http.empty(204)
  })
}
