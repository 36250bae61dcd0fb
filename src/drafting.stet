// An author's work on a course's next edition. Learners see none of it until it's published.
part drafting/bringing_back, drafting/changing_skills, proofs/drafting

import calls { Edit, Seen }
import server/backend { Tx, User }
import server/private_rows { Private }
import ../share/syllabus {
  ChangedSkills, Lesson, Minutes, Notes, Parts, Skill, SkillChange, Skills, Title, max_changes,
  max_lessons, quoted, skills_of, still_teaches,
}
import ./access
import ./coverage { comes_from }
import ./naming { Names }
import ./quota
import ./revising { Split }
import ./standing { only_skills_differ }
import ./state { Draft, State }

pub data LessonDetails { title: Title, minutes: Minutes, skills: Skills, notes: Notes = "" }

// The lessons and the changes to skills that would become edition `number`.
pub data Outline {
  course_id: Text,
  number: Int,
  lessons: List<Lesson>,
  changes: List<SkillChange> = [],
}

// `published_skills` are those that learners may have covered, by the names that the draft has.
pub data Workbench {
  outline: Outline,
  current_lessons: List<Lesson>,
  published_skills: List<Skill>,
}

pub fn outline_of(db: State, user: User, course_id: Str) -> Outline {
  Draft { lessons, changes } = access.draft(db, user, course_id)
  Outline { course_id, number: db.current_number(course_id) + 1, lessons, changes }
}

export query workbench(user: User, db: State, course_id: Text) -> Workbench {
  outline = outline_of(db, user, course_id)
  published_skills = Names(db.editions_of(course_id), outline.changes).published_skills()
  Workbench { outline, current_lessons: db.current_lessons(course_id), published_skills }
}

export mutation add_lesson(
  user: User,
  edit db: State,
  edit tx: Tx,
  course_id: Text,
  details: LessonDetails,
) {
  var draft = access.draft(db, user, course_id)
  LessonDetails { title, minutes, notes, .. } = details
  skills = course_skills(db, course_id, draft, details.skills)
  draft.lessons.push(Lesson { id: tx.new_id(), title, minutes, skills, notes })
  save(edit db, user, course_id, draft)
}

export mutation update_lesson(
  user: User,
  edit db: State,
  course_id: Text,
  id: Text,
  change: Edit<Lesson>,
) -> Lesson {
  var draft = access.draft(db, user, course_id)
  at = position_of(draft.lessons, id)
  was = draft.lessons.remove(at)
  typed = change.over(was)
  skills = course_skills(db, course_id, draft, typed.skills, own: was.skills)
  updated = Lesson { ..typed, id, skills }
  draft.lessons.insert(at, updated)
  save(edit db, user, course_id, draft)
  updated
}

export mutation remove_lesson(user: User, edit db: State, course_id: Text, seen: Seen<Lesson>) {
  var draft = access.draft(db, user, course_id)
  _ = draft.lessons.remove(position_if_unchanged(draft.lessons, seen))
  save(edit db, user, course_id, draft)
}

// The last lesson is just before none.
pub spec fn is_just_before(lessons: [Lesson], id: Text, next_id: Text?) -> Bool {
  any i, lesson in lessons { lesson.id == id and lessons.get(i + 1)?.id == next_id }
}

export mutation move_lesson(user: User, edit db: State, course_id: Text, id: Text, next_id: Text?) {
  claim if succeeds {
    is_permutation(db.drafted_lessons(course_id), old db.drafted_lessons(course_id))
  }

  claim if succeeds { is_just_before(db.drafted_lessons(course_id), id, next_id) }

  var draft = access.draft(db, user, course_id)
  from = position_of(draft.lessons, id)
  if next_id is some(next) and (next == id or not draft.lessons.any(lesson => lesson.id == next)) {
    fail calls.invalid("The draft has changed, so that lesson wasn't moved.")
  }

  syllabus.move_lesson(edit draft.lessons, from, next_id)
  save(edit db, user, course_id, draft)
}

// Both lists teach the same skills, in the same time.
pub spec fn is_regrouped(lessons: [Lesson], earlier: [Lesson]) -> Bool {
  lessons.sum(lesson => lesson.minutes) == earlier.sum(lesson => lesson.minutes)
    and every skill: Skill { teaches(lessons, skill) == teaches(earlier, skill) }
}

pub spec fn teaches(lessons: [Lesson], skill: Skill) -> Bool {
  any lesson in lessons { lesson.skills.has(skill) }
}

export mutation split_lesson(
  user: User,
  edit db: State,
  edit tx: Tx,
  course_id: Text,
  seen: Seen<Lesson>,
  plan: Split,
) {
  claim if succeeds {
    is_regrouped(db.drafted_lessons(course_id), old db.drafted_lessons(course_id))
  }

  var draft = access.draft(db, user, course_id)
  at = position_if_unchanged(draft.lessons, seen)
  (first, second) = revising.split(draft.lessons[at], plan, tx.new_id())
  draft.lessons[at] = first
  draft.lessons.insert(at + 1, second)
  save(edit db, user, course_id, draft)
}

export mutation merge_lessons(
  user: User,
  edit db: State,
  course_id: Text,
  seen: Seen<(Lesson, Lesson)>,
  title: Title,
) {
  claim if succeeds {
    is_regrouped(db.drafted_lessons(course_id), old db.drafted_lessons(course_id))
  }

  var draft = access.draft(db, user, course_id)
  at = position_of(draft.lessons, seen.value.0.id)
  if position_of(draft.lessons, seen.value.1.id) != at + 1 {
    fail calls.invalid("Those lessons are no longer next to each other.")
  }

  second = draft.lessons.remove(at + 1)
  seen.check_unchanged((draft.lessons[at], second))
  draft.lessons[at] = revising.merged(draft.lessons[at], second, title)
  save(edit db, user, course_id, draft)
}

export mutation discard(user: User, edit db: State, seen: Seen<Outline>) {
  course_id = seen.value.course_id
  seen.check_unchanged(outline_of(db, user, course_id))
  db.drafts.remove(course_id)
}

fn save(edit db: State, user: User, course_id: Str, take draft: Draft) {
  claim if succeeds {
    identical(db.drafted_lessons(course_id), old draft.lessons)
      and identical(db.drafted_changes(course_id), old draft.changes)
  }

  claim if succeeds {
    quota.has_room(
      old db,
      user,
      quota.size_of_draft(old draft) - quota.size_of_draft(access.draft(old db, user, course_id)),
    )
  }

  if draft.lessons.size > max_lessons {
    fail calls.invalid("An edition can have up to {max_lessons} lessons.")
  }

  if draft.changes.size > max_changes {
    fail calls.invalid("An edition can have up to {max_changes} changes to skills.")
  }

  growth = quota.size_of_draft(draft) - quota.size_of_draft(access.draft(db, user, course_id))
  if quota.size_refusal(db, user, growth) is some(reason) { fail calls.invalid(reason) }
  db.drafts.put(course_id, Private(user.id, draft))
}

fn position_of(lessons: [Lesson], id: Str) -> Int {
  lessons.find_where(lesson => lesson.id == id)
    else fail calls.not_found("That lesson is no longer in the draft.")
}

fn position_if_unchanged(lessons: [Lesson], seen: Seen<Lesson>) -> Int {
  at = position_of(lessons, seen.value.id)
  seen.check_unchanged(lessons[at])
  at
}

// Matches typed names with the skills of earlier editions and of the draft, which doesn't have the
// lesson that they were typed in.
fn course_skills(
  db: State,
  course_id: Str,
  draft: Draft,
  typed: [Skill],
  own: [Skill] = [],
) -> Skills {
  Names(db.editions_of(course_id), draft.changes).for_lesson(typed, skills_of(draft.lessons), own)
}
