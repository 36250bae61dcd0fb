// Who may see and do what. Queries and mutations get their rows from these functions, and don't
// test the user themselves.
import calls
import server/backend { User }
import server/private_rows
import ../share/syllabus { Lesson }
import ./state { Course, State }

const no_such_course = "That course doesn't exist, or isn't open to you."

// The courses that the user has written, newest first.
pub fn own_courses(db: State, user: User) -> List<Course> {
  db.courses.all().reversed().values().filter(course => course.author_id == user.id)
}

pub fn own_course(db: State, user: User, course_id: Str) -> Course {
  claim succeeds == (db.courses.row(course_id)?.author_id == user.id)

  if db.courses.get(course_id) is some(course) and course.author_id == user.id { return course }
  fail calls.not_found(no_such_course)
}

// The lessons of the course's next edition, which start out as those of the current one.
pub fn draft(db: State, user: User, course_id: Str) -> List<Lesson> {
  claim succeeds == (db.courses.row(course_id)?.author_id == user.id)

  _ = own_course(db, user, course_id)
  stored = db.drafts.get(course_id) else return db.current_lessons(course_id)
  stored.read(private_rows.read_as(user.id))?.lessons else panic("a draft belongs to its author")
}
