// These tests break each rule and invariant of State on purpose. The mutations never do, so nothing
// else would notice if one were weakened or removed.
import ./helpers/values { edition, finished, lesson }

// Ann's coffee course is in its second edition, and Bo took its lesson in the first. Her course on
// cocoa hasn't been published.
fn sample_state() -> State {
  var sample = State {}
  for id in ["coffee", "cocoa"] { sample.courses.insert(id, course_by("ann", id: id)) }
  for number in 1..=2 {
    sample.editions.insert(("coffee", number), edition(number, [milk()]))
  }

  put_work(edit sample, finished(milk()))
  quota.count_sizes(edit sample)
  sample
}

fn milk() -> Lesson { lesson("Milk", "steam") }

fn put_work(edit db: State, work: Work) {
  db.work.put(("coffee", "bo", work.edition, work.lesson_id), Private("bo", work))
}

fn is_allowed(
  user_id: Str,
  role: Int = 0,
  limits: Limits = Limits {},
  make_edit: fn(edit State),
) -> Bool {
  before = State { ..sample_state(), limits }
  var after = copy before, tx = saved_state.fake_tx(user_id, Moment.epoch(), role)
  make_edit(edit after)
  quota.count_change(before, edit after, user_id)
  saved_state.run_rules(before, after, edit tx)
  tx.broken_rule is none
}

test "only staff can set someone else's name" {
  expect is_allowed("ann", current => current.names.put("ann", "Ann"))
  expect not is_allowed("bo", current => current.names.put("ann", "Ann"))
  expect is_allowed("bo", Role.staff.rank(), current => current.names.put("ann", "Ann"))
}

test "only staff can invite, and only in their own name" {
  expect is_allowed("ann", Role.staff.rank(), db => db.inviters.put("cy", "ann"))
  expect not is_allowed("ann", db => db.inviters.put("cy", "ann"))
  expect not is_allowed("bo", Role.admin.rank(), db => db.inviters.put("cy", "ann"))
}

fn course_by(author_id: Str, id: Str = "coffee") -> Course {
  Course { id, author_id, details: CourseDetails { title: "Espresso", summary: "" } }
}

test "only its author can change a course" {
  expect is_allowed("bo", db => db.courses.put("tea", course_by("bo", id: "tea")))
  expect not is_allowed("bo", db => db.courses.put("tea", course_by("ann", id: "tea")))
  expect not is_allowed(each("ann", "bo"), db => db.courses.put("coffee", course_by("bo")))
  expect not is_allowed("bo", Role.admin.rank(), db => db.courses.remove("cocoa"))
}

test "a published course is never deleted" {
  expect is_allowed("ann", db => db.courses.remove("cocoa"))
  expect not is_allowed("ann", db => db.courses.remove("coffee"))
}

test "only its author can draft a course" {
  draft = Draft { lessons: [] }
  expect is_allowed("ann", db => db.drafts.put("coffee", Private("ann", draft)))
  expect not is_allowed("bo", db => db.drafts.put("coffee", Private("ann", draft)))
  expect not is_allowed(each("ann", "bo"), db => db.drafts.put("coffee", Private("bo", draft)))
}

test "only its author can add a course's next edition" {
  expect is_allowed("ann", db => db.editions.put(("coffee", 3), edition(3, [milk()])))
  expect not is_allowed("bo", db => db.editions.put(("coffee", 3), edition(3, [milk()])))
  expect not is_allowed("ann", db => db.editions.put(("coffee", 3), edition(3, [])))
  expect not is_allowed("ann", db => db.editions.put(("coffee", each(3, 4)), edition(4, [milk()])))
}

test "a published edition is never changed" {
  number = each(1, 2)
  rewritten = edition(number, [lesson("Milk", "steam oat")])
  expect not is_allowed("ann", db => db.editions.put(("coffee", number), rewritten))
  expect not is_allowed("ann", db => db.editions.remove(("coffee", number)))
}

test "only a learner can change their work, and only in the current edition" {
  expect is_allowed("bo", db => put_work(edit db, finished(milk(), edition: 2)))
  expect not is_allowed("ann", db => put_work(edit db, finished(milk(), edition: 2)))
  expect not is_allowed(each("ann", "bo"), db => db.work.remove(("coffee", "bo", 1, "Milk")))
}

test "work has just the title and the skills of its lesson" {
  invented =
    each(lesson("Milk", "steam oat"), lesson("Foam", "steam"), Lesson { ..milk(), title: "Foam" })
  expect not is_allowed("bo", db => put_work(edit db, finished(invented, edition: 2)))
}

test "only a learner can enroll themselves, or leave" {
  place = Enrollment { enrolled_at: Moment.epoch() }
  expect is_allowed("bo", db => db.enrollments.put(("coffee", "bo"), place))
  expect not is_allowed("ann", db => db.enrollments.put(("coffee", "bo"), place))
}

test "nobody enrolls in an unpublished course" {
  (learner_id, place) = (each("ann", "bo"), Enrollment { enrolled_at: Moment.epoch() })
  expect not is_allowed(learner_id, db => db.enrollments.put(("cocoa", learner_id), place))
}

test "a draft's lessons have different ids" {
  foam = lesson("Foam", "foam")
  draft = Draft { lessons: [milk(), foam] }
  expect is_allowed("ann", db => db.drafts.put("coffee", Private("ann", draft)))
  twins = Draft { lessons: [milk(), Lesson { ..foam, id: "Milk" }] }
  expect not is_allowed("ann", db => db.drafts.put("coffee", Private("ann", twins)))
}

test "no account starts more courses than its limit" {
  (author_id, courses) = each(("ann", 3), ("bo", 1))
  tea = course_by(author_id, id: "tea")
  expect is_allowed(author_id, limits: Limits { courses }, db => db.courses.put("tea", tea))
  fewer = Limits { courses: courses - 1 }
  expect not is_allowed(author_id, limits: fewer, db => db.courses.put("tea", tea))
}

// Ann has used 1,827, since her lesson's size is 209.
test "no account grows past its size limit" {
  draft = Private("ann", Draft { lessons: [milk()] })
  expect is_allowed("ann", limits: Limits { size: 2_036 }, db => db.drafts.put("cocoa", draft))
  expect not is_allowed("ann", limits: Limits { size: 2_035 }, db => db.drafts.put("cocoa", draft))
  expect is_allowed("ann", limits: Limits { size: 0 }, db => db.drafts.put("coffee", draft))
  third = edition(3, [milk()])
  for size in [2_635, 2_636] {
    expect is_allowed("ann", limits: Limits { size }, db => db.editions.put(("coffee", 3), third))
      == (size == 2_636)
  }
}

test "a course is saved under its id" {
  expect not is_allowed("bo", db => db.courses.put("tea", course_by("bo", id: "coffee")))
}

test "an edition's lessons have different ids" {
  foam = lesson("Foam", "foam")
  expect is_allowed("ann", db => db.editions.put(("coffee", 3), edition(3, [milk(), foam])))
  twins = edition(3, [milk(), foam, Lesson { ..lesson("Oat", "oat"), id: each("Milk", "Foam") }])
  expect not is_allowed("ann", db => db.editions.put(("coffee", 3), twins))
}
