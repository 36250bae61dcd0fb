// An author's work on a course's next edition. Learners see none of it until it's published.
import calls { Edit, Seen }
import server/backend { Tx, User }
import server/private_rows { Private }
import ../share/syllabus { Lesson, Minutes, Notes, Skill, Skills, Title, max_lessons, skills_of }
import ./access
import ./quota
import ./revising { Split }
import ./state { Draft, State }

pub data LessonDetails { title: Title, minutes: Minutes, skills: Skills, notes: Notes = "" }

// The lessons that would become edition `number`.
pub data Outline { course_id: Text, number: Int, lessons: List<Lesson> }

// `published_skills` are those of every edition so far, which learners may have covered.
pub data Workbench {
  outline: Outline,
  current_lessons: List<Lesson>,
  published_skills: List<Skill>,
}

pub fn outline_of(db: State, user: User, course_id: Str) -> Outline {
  lessons = access.draft(db, user, course_id)
  Outline { course_id, number: db.current_number(course_id) + 1, lessons }
}

export query workbench(user: User, db: State, course_id: Text) -> Workbench {
  Workbench {
    outline: outline_of(db, user, course_id),
    current_lessons: db.current_lessons(course_id),
    published_skills: published_skills(db, course_id),
  }
}

export mutation add_lesson(
  user: User,
  edit db: State,
  edit tx: Tx,
  course_id: Text,
  details: LessonDetails,
) {
  var lessons = access.draft(db, user, course_id)
  LessonDetails { title, minutes, notes, .. } = details
  skills = course_skills(db, course_id, lessons, details.skills)
  lessons.push(Lesson { id: tx.new_id(), title, minutes, skills, notes })
  save(edit db, user, course_id, lessons)
}

export mutation update_lesson(
  user: User,
  edit db: State,
  course_id: Text,
  id: Text,
  change: Edit<Lesson>,
) -> Lesson {
  var lessons = access.draft(db, user, course_id)
  at = position_of(lessons, id)
  was = lessons.remove(at)
  typed = change.over(was)
  skills = course_skills(db, course_id, lessons, typed.skills, own: was.skills)
  updated = Lesson { ..typed, id, skills }
  lessons.insert(at, updated)
  save(edit db, user, course_id, lessons)
  updated
}

export mutation remove_lesson(user: User, edit db: State, course_id: Text, seen: Seen<Lesson>) {
  var lessons = access.draft(db, user, course_id)
  _ = lessons.remove(position_if_unchanged(lessons, seen))
  save(edit db, user, course_id, lessons)
}

// The last lesson is just before none.
pub spec fn is_just_before(lessons: [Lesson], id: Text, next_id: Text?) -> Bool {
  any i, lesson in lessons { lesson.id == id and lessons.get(i + 1)?.id == next_id }
}

export mutation move_lesson(user: User, edit db: State, course_id: Text, id: Text, next_id: Text?) {
  claim if succeeds {
    is_permutation(db.drafted_lessons(course_id), old db.drafted_lessons(course_id))
  }

  claim if succeeds { is_just_before(db.drafted_lessons(course_id), id, next_id) }

  var lessons = access.draft(db, user, course_id)
  from = position_of(lessons, id)
  if next_id is some(next) and (next == id or not lessons.any(lesson => lesson.id == next)) {
    fail calls.invalid("The draft has changed, so that lesson wasn't moved.")
  }

  syllabus.move_lesson(edit lessons, from, next_id)
  save(edit db, user, course_id, lessons)
}

// Both lists teach the same skills, in the same time.
pub spec fn is_regrouped(lessons: [Lesson], earlier: [Lesson]) -> Bool {
  lessons.sum(lesson => lesson.minutes) == earlier.sum(lesson => lesson.minutes)
    and every skill: Skill { teaches(lessons, skill) == teaches(earlier, skill) }
}

pub spec fn teaches(lessons: [Lesson], skill: Skill) -> Bool {
  any lesson in lessons { lesson.skills.has(skill) }
}

export mutation split_lesson(
  user: User,
  edit db: State,
  edit tx: Tx,
  course_id: Text,
  seen: Seen<Lesson>,
  plan: Split,
) {
  claim if succeeds {
    is_regrouped(db.drafted_lessons(course_id), old db.drafted_lessons(course_id))
  }

  var lessons = access.draft(db, user, course_id)
  at = position_if_unchanged(lessons, seen)
  (first, second) = revising.split(lessons[at], plan, tx.new_id())
  lessons[at] = first
  lessons.insert(at + 1, second)
  save(edit db, user, course_id, lessons)
}

export mutation merge_lessons(
  user: User,
  edit db: State,
  course_id: Text,
  seen: Seen<(Lesson, Lesson)>,
  title: Title,
) {
  claim if succeeds {
    is_regrouped(db.drafted_lessons(course_id), old db.drafted_lessons(course_id))
  }

  var lessons = access.draft(db, user, course_id)
  at = position_of(lessons, seen.value.0.id)
  if position_of(lessons, seen.value.1.id) != at + 1 {
    fail calls.invalid("Those lessons are no longer next to each other.")
  }

  second = lessons.remove(at + 1)
  seen.check_unchanged((lessons[at], second))
  lessons[at] = revising.merged(lessons[at], second, title)
  save(edit db, user, course_id, lessons)
}

export mutation discard(user: User, edit db: State, seen: Seen<Outline>) {
  course_id = seen.value.course_id
  seen.check_unchanged(outline_of(db, user, course_id))
  db.drafts.remove(course_id)
}

fn save(edit db: State, user: User, course_id: Str, take lessons: List<Lesson>) {
  claim if succeeds { identical(db.drafted_lessons(course_id), old lessons) }
  claim if succeeds {
    quota.has_room(
      old db,
      user,
      quota.size_of(old lessons) - quota.size_of(old db.drafted_lessons(course_id)),
    )
  }

  if lessons.size > max_lessons {
    fail calls.invalid("An edition can have up to {max_lessons} lessons.")
  }

  growth = quota.size_of(lessons) - quota.size_of(access.draft(db, user, course_id))
  if quota.size_refusal(db, user, growth) is some(reason) { fail calls.invalid(reason) }
  db.drafts.put(course_id, Private(user.id, Draft { lessons }))
}

fn position_of(lessons: [Lesson], id: Str) -> Int {
  lessons.find_where(lesson => lesson.id == id)
    else fail calls.not_found("That lesson is no longer in the draft.")
}

fn position_if_unchanged(lessons: [Lesson], seen: Seen<Lesson>) -> Int {
  at = position_of(lessons, seen.value.id)
  seen.check_unchanged(lessons[at])
  at
}

fn published_skills(db: State, course_id: Str) -> List<Skill> {
  var skills = Set<Skill>()
  for edition in db.editions_of(course_id) {
    for lesson in edition.lessons { skills.extend(lesson.skills) }
  }

  skills.into_list()
}

// Matches typed names with the skills of earlier editions, and of the draft's other lessons.
fn course_skills(
  db: State,
  course_id: Str,
  others: [Lesson],
  typed: [Skill],
  own: [Skill] = [],
) -> Skills {
  known = published_skills(db, course_id) + skills_of(others)
  Skills.of(revising.respelled(typed, known, own))
    else fail calls.invalid("List at least one skill.")
}
