// What a learner sees and does.
import calls
import server/backend { Now, User }
import server/private_rows { Private }
import ../share/refusals
import ../share/syllabus { CourseDetails, total_minutes }
import ./access
import ./account
import ./credit { FinishedLesson, Step, Work, is_path }
import ./standing { Progress, is_progress }
import ./state { Course, Enrollment, State }

// A published course, with the user's own progress in it.
pub data Listing {
  key id: Text,
  details: CourseDetails,
  author: Text,
  edition: Int,
  lessons: Int,
  minutes: Int,
  is_enrolled: Bool,
  progress: Progress,
  next_lesson: Text?,
}

// `others` is one page of the rest. If there are older ones, pass `next_page` as `before`.
pub data Catalog { taking: List<Listing>, others: List<Listing>, next_page: Text? }

// `note` and `published_at` are the current edition's, and `history` has the newest first.
pub data Journey {
  course: Listing,
  note: Text,
  published_at: Moment,
  steps: List<Step>,
  history: List<FinishedLesson>,
}

// A listing's figures come from all of its course's editions, and the user's own work there.
pub spec fn is_true_listing(shown: Listing, db: State, user: User) -> Bool {
  shown.edition == db.current_number(shown.id)
    and access.work(db, user, shown.id, user.id) returns work
    and db.editions_of(shown.id) returns _
    and is_progress(shown.progress, db.editions_of(shown.id), work)
}

pub spec fn are_true_listings(shown: [Listing], db: State, user: User) -> Bool {
  every course in shown {
    db.is_published(course.id) and is_true_listing(course, db, user)
  }
}

fn listing(db: State, user: User, course: Course) -> Listing {
  claim succeeds == (db.current_edition(course.id) is not none)
  claim if succeeds { result.id == course.id }
  claim if succeeds and db.is_valid() { is_true_listing(result, db, user) }

  current = access.current_edition(db, course.id)
  work = access.work(db, user, course.id, user.id)
  editions = db.editions_of(course.id)
  next = credit.statuses(editions, work).find(:to_do)
  Listing {
    id: course.id,
    details: course.details,
    author: account.name_of(db, course.author_id),
    edition: current.number,
    lessons: current.lessons.size,
    minutes: total_minutes(current.lessons),
    is_enrolled: access.is_enrolled(db, user, course.id),
    progress: standing.progress(editions, work),
    next_lesson: next.map(at => Text(current.lessons[at].title)),
  }
}

fn listings(db: State, user: User, course_ids: [Text]) -> List<Listing> {
  claim if succeeds { result.size == course_ids.size }
  claim if succeeds and db.is_valid() { are_true_listings(result, db, user) }

  course_ids.map(id => listing(db, user, access.published_course(db, id)))
}

const courses_per_page = 30

export query catalog(user: User, db: State, before: Text?) -> Catalog {
  claim if succeeds { result.others.size <= courses_per_page }
  claim if succeeds and db.is_valid() {
    are_true_listings(result.taking, db, user) and are_true_listings(result.others, db, user)
  }

  var other_ids = access.other_course_ids(db, user, before, courses_per_page + 1)
  has_older = other_ids.size > courses_per_page
  other_ids.truncate(courses_per_page)
  Catalog {
    taking: listings(db, user, access.enrolled_course_ids(db, user)),
    others: listings(db, user, other_ids),
    next_page: if has_older { other_ids.last() } else { none },
  }
}

export query journey(user: User, db: State, course_id: Text) -> Journey {
  claim if db.is_valid() { succeeds == db.is_published(course_id) }
  claim if succeeds and db.is_valid() {
    result.course.id == course_id and is_true_listing(result.course, db, user)
  }

  claim if succeeds {
    is_path(result.steps, db.editions_of(course_id), access.work(db, user, course_id, user.id))
  }

  course = access.published_course(db, course_id)
  current = access.current_edition(db, course_id)
  work = access.work(db, user, course_id, user.id)
  Journey {
    course: listing(db, user, course),
    note: current.note,
    published_at: current.published_at,
    steps: credit.path(db.editions_of(course_id), work),
    history: work.map(finished => finished.shown()).sorted_by(it => it.done_at).reversed(),
  }
}

export mutation enroll(user: User, edit db: State, now: Now, course_id: Text) {
  claim succeeds
    == (old db.courses.row(course_id) is not none and old db.current_number(course_id) > 0)
  claim if succeeds { db.enrollments.row((course_id, user.id)) is not none }
  claim identical(db, State { ..old db, enrollments: db.enrollments })
  claim db.enrollments.differs_only_at(old db.enrollments, (course_id, user.id))

  _ = access.published_course(db, course_id)
  if access.is_enrolled(db, user, course_id) { return }
  db.enrollments.insert((course_id, user.id), Enrollment { enrolled_at: now })
}

// The learner's work stays, in case they come back.
export mutation leave(user: User, edit db: State, course_id: Text) {
  claim db.enrollments.row((course_id, user.id)) is none
  claim identical(db, State { ..old db, enrollments: db.enrollments })
  claim db.enrollments.differs_only_at(old db.enrollments, (course_id, user.id))

  db.enrollments.remove((course_id, user.id))
}

fn finish_rests_on(db: State, user: User, course_id: Str, edition: Int, lesson_id: Str) -> Bool {
  work = access.work(db, user, course_id, user.id)
  standing.rests_on(db.editions_of(course_id), work, edition, lesson_id)
}

// `edition` is the one on the learner's screen. In a later one the same lesson may teach other
// skills, which they mustn't be given unseen. `gives_up_finish` says that they've been asked, and
// have agreed. It's the server that decides when to ask, since a screen may not show the finish
// yet.
export mutation set_done(
  user: User,
  edit db: State,
  now: Now,
  lesson_id: Text,
  course_id: Text,
  edition: Int,
  is_done: Bool,
  gives_up_finish: Bool = false,
) {
  spec place = (course_id, user.id, edition, lesson_id)
  claim succeeds
    == (old db.enrollments.row((course_id, user.id)) is not none
      and edition == old db.current_number(course_id)
      and old db.editions.row((course_id, edition)) is some(shown)
      and any taught in shown.lessons { taught.id == lesson_id }
      and (is_done
        or gives_up_finish
        or not finish_rests_on(old db, user, course_id, edition, lesson_id)))
  claim identical(db, State { ..old db, work: db.work })
  claim db.work.differs_only_at(old db.work, place)
  claim if succeeds { (db.work.row(place) is not none) == is_done }

  // A second tick keeps the first one's date.
  claim if succeeds and is_done {
    if old db.work.row(place) is none {
      db.saved_work(place)?.done_at == now
    } else {
      identical(db, old db)
    }
  }

  current = access.edition_to_take(db, user, course_id)
  if edition != db.current_number(course_id) {
    fail calls.invalid(
      "This course has a new edition, so that wasn't saved. Please look at your updated path."
    )
  }

  lesson = current.lessons.first_where(it => it.id == lesson_id)
    else fail calls.not_found("That lesson isn't in this course.")
  key: (Text, Text, Int, Text) = (course_id, user.id, edition, lesson_id)
  if not is_done {
    if not gives_up_finish and finish_rests_on(db, user, course_id, edition, lesson_id) {
      refusal =
        calls.invalid("{lesson.title} is still checked off, since your finish depends on it.")
      fail refusal.with_code(refusals.would_lose_finish)
    }

    db.work.remove(key)
  } else if not db.work.has(key) {
    work = Work {
      edition: current.number,
      lesson_id,
      title: lesson.title,
      skills: lesson.skills,
      done_at: now,
    }

    db.work.insert(key, Private(user.id, work))
  }
}
