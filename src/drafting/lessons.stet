// Adding, editing, removing, moving, splitting and merging the draft's lessons.
part of drafting

pub data LessonDetails { title: Title, minutes: Minutes, skills: Skills, notes: Notes = "" }

export mutation add_lesson(
  user: User,
  edit db: State,
  edit tx: Tx,
  course_id: Text,
  details: LessonDetails,
) {
  var draft = access.draft(db, user, course_id)
  LessonDetails { title, minutes, notes, .. } = details
  skills = course_skills(db, course_id, draft, details.skills)
  draft.lessons.push(Lesson { id: tx.new_id(), title, minutes, skills, notes })
  save(edit db, user, course_id, draft)
}

export mutation update_lesson(
  user: User,
  edit db: State,
  course_id: Text,
  id: Text,
  change: Edit<Lesson>,
) -> Lesson {
  var draft = access.draft(db, user, course_id)
  at = position_of(draft.lessons, id)
  was = draft.lessons.remove(at)
  typed = change.over(was)
  skills = course_skills(db, course_id, draft, typed.skills, own: was.skills)
  updated = Lesson { ..typed, id, skills }
  draft.lessons.insert(at, updated)
  save(edit db, user, course_id, draft)
  updated
}

// Matches typed names with the skills of earlier editions and of the draft, which doesn't have the
// lesson that they were typed in.
fn course_skills(
  db: State,
  course_id: Str,
  draft: Draft,
  typed: [Skill],
  own: [Skill] = [],
) -> Skills {
  Names(db.editions_of(course_id), draft.changes).for_lesson(typed, skills_of(draft.lessons), own)
}

export mutation remove_lesson(user: User, edit db: State, course_id: Text, seen: Seen<Lesson>) {
  var draft = access.draft(db, user, course_id)
  _ = draft.lessons.remove(position_if_unchanged(draft.lessons, seen))
  save(edit db, user, course_id, draft)
}

export mutation move_lesson(user: User, edit db: State, course_id: Text, id: Text, next_id: Text?) {
  claim if succeeds {
    is_permutation(db.drafted_lessons(course_id), old db.drafted_lessons(course_id))
  }

  claim if succeeds { is_just_before(db.drafted_lessons(course_id), id, next_id) }

  var draft = access.draft(db, user, course_id)
  from = position_of(draft.lessons, id)
  if next_id is some(next) and (next == id or not draft.lessons.any(lesson => lesson.id == next)) {
    fail calls.invalid("The draft has changed, so that lesson wasn't moved.")
  }

  syllabus.move_lesson(edit draft.lessons, from, next_id)
  save(edit db, user, course_id, draft)
}

fn position_of(lessons: [Lesson], id: Str) -> Int {
  lessons.find_where(lesson => lesson.id == id)
    else fail calls.not_found("That lesson is no longer in the draft.")
}

fn position_if_unchanged(lessons: [Lesson], seen: Seen<Lesson>) -> Int {
  at = position_of(lessons, seen.value.id)
  seen.check_unchanged(lessons[at])
  at
}

// ## Splitting and merging

// The second lesson gets these skills and minutes, and the first keeps the rest.
pub data Split { first_title: Title, second_title: Title, skills: List<Skill>, minutes: Minutes }

export mutation split_lesson(
  user: User,
  edit db: State,
  edit tx: Tx,
  course_id: Text,
  seen: Seen<Lesson>,
  plan: Split,
) {
  claim if succeeds {
    is_regrouped(db.drafted_lessons(course_id), old db.drafted_lessons(course_id))
  }

  var draft = access.draft(db, user, course_id)
  at = position_if_unchanged(draft.lessons, seen)
  (first, second) = split(draft.lessons[at], plan, tx.new_id())
  draft.lessons[at] = first
  draft.lessons.insert(at + 1, second)
  save(edit db, user, course_id, draft)
}

pub fn split(whole: Lesson, plan: Split, second_id: Str) -> (Lesson, Lesson) {
  // The halves teach just what the whole did, so whoever took it is credited with both.
  claim if succeeds {
    every skill: Skill {
      whole.skills.has(skill) == (result.0.skills.has(skill) or result.1.skills.has(skill))
    }
  }

  claim if succeeds { result.0.minutes + result.1.minutes == whole.minutes }

  moved = Skills.of(whole.skills.filter(skill => plan.skills.has(skill)))
    else fail calls.invalid("Choose a skill for the second lesson.", field: "skills")
  kept = Skills.of(whole.skills.filter(skill => not plan.skills.has(skill)))
    else fail calls.invalid("Leave a skill for the first lesson.", field: "skills")
  minutes_kept = Minutes.of(whole.minutes - plan.minutes)
    else fail calls.invalid("Leave some time for the first lesson.", field: "minutes")

  first = Lesson { ..whole, title: plan.first_title, minutes: minutes_kept, skills: kept }
  (first, Lesson { id: second_id, title: plan.second_title, minutes: plan.minutes, skills: moved })
}

export mutation merge_lessons(
  user: User,
  edit db: State,
  course_id: Text,
  seen: Seen<(Lesson, Lesson)>,
  title: Title,
) {
  claim if succeeds {
    is_regrouped(db.drafted_lessons(course_id), old db.drafted_lessons(course_id))
  }

  var draft = access.draft(db, user, course_id)
  at = position_of(draft.lessons, seen.value.0.id)
  if position_of(draft.lessons, seen.value.1.id) != at + 1 {
    fail calls.invalid("Those lessons are no longer next to each other.")
  }

  second = draft.lessons.remove(at + 1)
  seen.check_unchanged((draft.lessons[at], second))
  draft.lessons[at] = merged(draft.lessons[at], second, title)
  save(edit db, user, course_id, draft)
}

pub fn merged(first: Lesson, second: Lesson, title: Title) -> Lesson {
  claim if succeeds {
    every skill: Skill {
      result.skills.has(skill) == (first.skills.has(skill) or second.skills.has(skill))
    }
  }

  claim if succeeds { result.minutes == first.minutes + second.minutes }

  skills = Skills.of(first.skills + second.skills.filter(skill => not first.skills.has(skill)))
    else fail calls.invalid("Together they teach too many skills for one lesson.")
  minutes = Minutes.of(first.minutes + second.minutes)
    else fail calls.invalid("Together they take too long for one lesson.")
  notes = Notes.of("{first.notes}\n\n{second.notes}".trim())
    else fail calls.invalid("Together their notes are too long for one lesson.")

  Lesson { id: first.id, title, minutes, skills, notes }
}

// ## What the claims above mean

// The last lesson is just before none.
pub spec fn is_just_before(lessons: [Lesson], id: Text, next_id: Text?) -> Bool {
  any i, lesson in lessons { lesson.id == id and lessons.get(i + 1)?.id == next_id }
}

// Both lists teach the same skills, in the same time.
pub spec fn is_regrouped(lessons: [Lesson], earlier: [Lesson]) -> Bool {
  lessons.sum(lesson => lesson.minutes) == earlier.sum(lesson => lesson.minutes)
    and every skill: Skill { teaches(lessons, skill) == teaches(earlier, skill) }
}

pub spec fn teaches(lessons: [Lesson], skill: Skill) -> Bool {
  any lesson in lessons { lesson.skills.has(skill) }
}
