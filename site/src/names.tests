import ./lessons { Lesson }

test "booths are numbered only where there are several of a kind" {
  plan = Lesson.too_much_work.design().plan
  expect List.filled_by(4, booth => booth_name(plan, booth))
    == ["Paint booth 1", "Dryer", "Sander", "Paint booth 2"]
}

test "a visit has the coats that its pencils arrive with" {
  plan = Lesson.there_and_back.design().plan
  expect visits_to(plan, 0).map(visit => (visit.step, visit.coats)) == [(0, 0), (3, 1)]
  expect visits_to(plan, 1).map(visit => (visit.step, visit.coats)) == [(1, 1), (2, 1)]
}
