// An author's courses.
import calls { Edit, Seen }
import server/backend { Tx, User }
import ../share/syllabus { CourseDetails }
import ./access
import ./drafting { Outline }
import ./quota
import ./state { Course, State }

// `edition` is 0 until the course is published.
pub data OwnCourse { key id: Text, details: CourseDetails, edition: Int, learners: Int }

fn shown(db: State, saved: Course) -> OwnCourse {
  OwnCourse {
    id: saved.id,
    details: saved.details,
    edition: db.current_number(saved.id),
    learners: db.enrollments.count_under(saved.id),
  }
}

export query mine(user: User, db: State) -> List<OwnCourse> {
  access.own_courses(db, user).map(saved => shown(db, saved))
}

export query one(user: User, db: State, id: Text) -> OwnCourse {
  shown(db, access.own_course(db, user, id))
}

export mutation create(edit db: State, edit tx: Tx, details: CourseDetails) -> Text {
  if quota.course_refusal(db, tx.user_id) is some(reason) { fail calls.invalid(reason) }
  id = tx.new_id()
  db.courses.insert(id, Course { id, author_id: tx.user_id, details })
  id
}

export mutation update(
  user: User,
  edit db: State,
  id: Text,
  change: Edit<CourseDetails>,
) -> CourseDetails {
  var course = access.own_course(db, user, id)
  course.details = change.over(course.details)
  db.courses.put(id, course)
  course.details
}

// `seen` is the draft that goes with the course.
export mutation delete(user: User, edit db: State, seen: Seen<Outline>) {
  id = seen.value.course_id
  outline = drafting.outline_of(db, user, id)
  if db.current_number(id) != 0 {
    fail calls.invalid("This course has been published, so it can't be deleted.")
  }

  seen.check_unchanged(outline)
  db.drafts.remove(id)
  db.courses.remove(id)
}
