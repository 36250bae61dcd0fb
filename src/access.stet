// Who may see and do what. Queries and mutations get their rows from these functions, and don't
// test the user themselves.
import server/backend { User }
import ./state { Course, State }

// The courses that the user has written, newest first.
pub fn own_courses(db: State, user: User) -> List<Course> {
  db.courses.all().reversed().values().filter(course => course.author_id == user.id)
}
