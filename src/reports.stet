// The head teacher's reports. These are the only routes whose replies hold a mark.
part reports/placements, reports/disputes, reports/script, reports/markers, reports/progress

import error
import json { Json }
import server/http { Request, Staff }
import server/verbs { Verbs }
import ./answer { Answer, Ruling }
import ./classes { class_of }
import ./dispute
import ./harshness { Percent, Record }
import ./margins { Margins }
import ./marks { Mark, Marks }
import ./paging { PageWanted }
import ./paper { Paper }
import ./placement { Status }
import ./shortfall { Shortfalls }
import ./state { Script, State, database }
import ./yardstick { Yardstick, awaits_first_mark, is_total }

pub fn add_routes(edit router: http.Router<Text>) {
  claim before http.Router.adds(_, route, _) { route.entry is :staff }

  router.read("GET /exams/:exam/placements", list_placements)
  router.read("GET /exams/:exam/disputes", list_disputes)
  router.read("GET /exams/:exam/scripts/:student", show_script)
  router.read("GET /exams/:exam/markers", list_tendencies)
  router.read("GET /exams/:exam/progress", show_progress)
}
