// Who may see and do what. Queries and mutations get their rows from these functions, and don't
// test the user themselves.
import calls
import server/backend { User }
import server/private_rows { Private, Reader }
import server/store
import ../share/syllabus { Edition }
import ./credit { Work }
import ./state { Course, Draft, State }

const no_such_course = "That course doesn't exist, or isn't open to you."

pub spec fn is_no_such_course(refusal: calls.CallError) -> Bool {
  identical(refusal, calls.not_found(no_such_course))
}

// ## What's open to everyone who is signed in

// Gives up to `limit` that the user isn't taking, newest first, from those older than `before`.
pub fn other_course_ids(db: State, user: User, before: Text?, limit: Int) -> List<Text> {
  var ids = List<Text>()
  for row in db.editions.all_by(it => it.course_id).before(before).reversed() {
    if ids.size >= limit { break }
    (course_id, _) = row.key()
    if not is_enrolled(db, user, course_id) { ids.push(course_id) }
  }

  ids
}

pub fn published_course(db: State, course_id: Str) -> Course {
  claim if fails calls.CallError(refusal) { is_no_such_course(refusal) }

  if db.courses.get(course_id) is some(course) and db.current_number(course_id) > 0 {
    return course
  }

  fail calls.not_found(no_such_course)
}

pub fn current_edition(db: State, course_id: Str) -> Edition {
  db.current_edition(course_id) else fail calls.not_found(no_such_course)
}

// ## Authors

// The courses that the user has written, newest first.
pub fn own_courses(db: State, user: User) -> List<Course> {
  db.courses.all_with_key(it => it.author_id, user.id).reversed().values()
}

pub fn own_course(db: State, user: User, course_id: Str) -> Course {
  claim if fails calls.CallError(refusal) { is_no_such_course(refusal) }
  claim succeeds == (db.courses.row(course_id)?.author_id == user.id)

  if db.courses.get(course_id) is some(course) and course.author_id == user.id { return course }
  fail calls.not_found(no_such_course)
}

// The course's next edition, which starts out with the lessons of the current one.
pub fn draft(db: State, user: User, course_id: Str) -> Draft {
  claim succeeds == (db.courses.row(course_id)?.author_id == user.id)
  claim if succeeds {
    result.lessons == db.drafted_lessons(course_id)
      and result.changes == db.drafted_changes(course_id)
  }

  _ = own_course(db, user, course_id)
  stored = db.drafts.get(course_id) else return Draft { lessons: db.current_lessons(course_id) }
  stored.read(private_rows.read_as(user.id)) else panic("a draft belongs to its author")
}

pub fn learner_ids(db: State, user: User, course_id: Str) -> List<Text> {
  claim succeeds == (db.courses.row(course_id)?.author_id == user.id)
  claim if succeeds {
    every id: Text {
      result.has(id) == (db.enrollments.row((course_id, id)) is not none)
    }
  }

  _ = own_course(db, user, course_id)
  db.enrollments.all().under(course_id).keys().map(((_, learner_id)) => learner_id)
}

// ## Learners

pub fn is_enrolled(db: State, user: User, course_id: Str) -> Bool {
  db.enrollments.has((course_id, user.id))
}

// Gives the newest first.
pub fn enrolled_course_ids(db: State, user: User) -> List<Text> {
  keys = db.enrollments.all_with_key(it => it.learner_id, user.id).reversed().keys()
  keys.map(((course_id, _)) => course_id)
}

pub fn edition_to_take(db: State, user: User, course_id: Str) -> Edition {
  current = current_edition(db, course_id)
  if not is_enrolled(db, user, course_id) {
    fail calls.forbidden("Enroll in this course to check off its lessons.")
  }

  current
}

// All that a learner has checked off in a course, in any of its editions.
pub fn work(db: State, user: User, course_id: Str, learner_id: Str) -> List<Work> {
  claim succeeds
    == (learner_id == user.id
      or (db.courses.row(course_id)?.author_id == user.id
        and db.enrollments.row((course_id, learner_id)) is not none))
  claim if succeeds and db.is_valid() { db.is_work_of(course_id, learner_id, result) }
  claim if succeeds {
    identical(result, read_work(db.work, course_id, private_rows.read_as(learner_id)))
  }

  teaches_them = db.is_author(user.id, course_id) and db.enrollments.has((course_id, learner_id))
  if learner_id != user.id and not teaches_them {
    fail calls.not_found("That person isn't one of your learners.")
  }

  read_work(db.work, course_id, private_rows.read_as(learner_id))
}

// This takes just the one table, so a proof knows that no other can affect it.
fn read_work(
  table: store.Table<(Text, Text, Int, Text), Private<Work>>,
  course_id: Str,
  reader: Reader,
) -> List<Work> {
  rows = table.all().under((course_id, reader.owner)).values()
  rows.map(stored => copy (stored.read(reader) else panic("work belongs to its learner")))
}
