// An author's courses.
import server/backend { Tx, User }
import ../share/syllabus { CourseDetails }
import ./access
import ./state { Course, State }

pub data OwnCourse { key id: Text, details: CourseDetails }

export query mine(user: User, db: State) -> List<OwnCourse> {
  access.own_courses(db, user).map(saved => OwnCourse { id: saved.id, details: saved.details })
}

export mutation create(edit db: State, edit tx: Tx, details: CourseDetails) -> Text {
  id = tx.new_id()
  db.courses.insert(id, Course { id, author_id: tx.user_id, details })
  id
}
