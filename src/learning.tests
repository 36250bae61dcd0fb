import server/scenarios { wait }
import ./helpers/accounts { joined }
import ./helpers/authors { publish_courses, publish_draft, start_course }
import ./helpers/learners { Learner, enrolled }
import ./helpers/sample_courses { barista_basics, barista_lessons, reorganize }
import ./main { play }

with scenarios

test "learners keep to the current edition until the draft is published" {
  play(() => {
    ann = barista_basics()
    bo = enrolled("bo", ann, ["Pulling espresso"])
    reorganize(ann)
    bo.check_off("Steaming milk")
    expect bo.statuses() == [:done, :done, :to_do, :to_do] and bo.progress().minutes_left == 45
    publish_draft(ann)
    expect bo.statuses() == [:credited, :credited, :to_do, :to_do]
    expect bo.progress().minutes_left == 70
  })
}

test "a skill stays covered through an edition that doesn't teach it" {
  play(() => {
    ann = barista_basics()
    bo = enrolled("bo", ann, ["The till"])
    reorganize(ann)
    publish_draft(ann)
    ann.add("Closing time", 10, "cashing UP")
    publish_draft(ann)
    expect bo.statuses() == [:to_do, :to_do, :to_do, :to_do, :credited]
  })
}

test "work counts only for its own learner, in its own course" {
  play(() => {
    (ann, amy) = (barista_basics(), barista_basics(name: "amy"))
    bo = enrolled("bo", ann, barista_lessons)
    expect enrolled("cy", ann, []).progress().minutes_left == 130
    bo.client.send(Server.learning.enroll(amy.course_id))
    expect Learner { ..bo, course_id: amy.course_id }.progress().minutes_left == 130
    elsewhere = Server.learning.set_done(ann.lesson("The till").id, amy.course_id, 1, true)
    expect bo.client.send(elsewhere) fails e and e.message == "That lesson isn't in this course."
  })
}

test "a learner can undo a slip, and a second tick changes nothing" {
  play(() => {
    bo = enrolled("bo", barista_basics(), barista_lessons)
    finish = bo.progress().finish
    wait(1h)
    bo.check_off("The till")
    expect finish is not none and bo.progress().finish == finish
    expect bo.uncheck("The till") fails e and e.code == refusals.would_lose_finish
    bo.client.send(bo.tick("The till", false, agrees: true))
    expect bo.progress().finish is none and bo.progress().minutes_left == 15
  })
}

test "unchecking an optional lesson doesn't cost a graduate their standing" {
  play(() => {
    ann = barista_basics()
    bo = enrolled("bo", ann, barista_lessons)
    finish = bo.progress().finish
    reorganize(ann)
    publish_draft(ann)
    bo.check_off("Plant milks")
    bo.uncheck("Plant milks")
    expect finish is not none and bo.progress().finish == finish
  })
}

test "someone who leaves can't check lessons off, and finds their work when they're back" {
  play(() => {
    bo = enrolled("bo", barista_basics(), ["Latte art"])
    bo.client.send(Server.learning.leave(bo.course_id))
    expect bo.check_off("The till") fails e
      and e.message == "Enroll in this course to check off its lessons."
    bo.client.send(Server.learning.enroll(bo.course_id))
    expect bo.statuses() == [:to_do, :to_do, :done, :to_do]
  })
}

test "a course isn't listed or open until it's published" {
  play(() => {
    (ann, bo) = (start_course("ann"), joined("bo"))
    expect bo.send(Server.learning.catalog(none))
      == Catalog { taking: [], others: [], next_page: none }
    expect bo.send(Server.learning.journey(ann.course_id)) fails e and e.kind is :not_found
    expect bo.send(Server.learning.enroll(ann.course_id)) fails e and e.kind is :not_found
  })
}

test "the catalog stops growing, however many courses someone else publishes" {
  play(() => {
    (ann, bo) = (joined("ann"), joined("bo"))
    publish_courses(ann, 40, first: 100)
    size = bo.post_call(Server.learning.catalog(none)).body.size
    publish_courses(ann, 10, first: 200)
    expect bo.post_call(Server.learning.catalog(none)).body.size == size
  })
}
