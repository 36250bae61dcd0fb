// What a course is made of. A form shows the message that follows each `where`.

pub type Title = Text
  where not it.is_blank() and it.char_count() <= 120, "Enter a title of up to 120 characters."

pub type Summary = Text where it.char_count() <= 600, "Keep this to 600 characters."

pub data CourseDetails { title: Title, summary: Summary }

pub const max_lessons = 200
pub const max_changes = 200

// A skill is known by its name.
pub type Skill = Text
  where not it.is_blank() and it.char_count() <= 60, "Name each skill in up to 60 characters."

// A lesson with no skills would be credited to everyone, for nothing.
pub type Skills = List<Skill> where 1 <= it.size <= 30, "List from 1 to 30 skills."

pub type Minutes = Int where 1 <= it <= 6_000, "Enter from 1 to 6,000 minutes."
pub type Notes = Text where it.char_count() <= 4_000, "Keep the notes to 4,000 characters."

// A lesson keeps its id from one edition to the next, but credit never goes by that.
pub data Lesson { key id: Text, title: Title, minutes: Minutes, skills: Skills, notes: Notes = "" }

// What a skill is split into, or combined from.
pub type Parts = List<Skill> where 2 <= it.size <= 10, "List from 2 to 10 skills."

pub type ChangedSkills = List<Skill> where 1 <= it.size <= 10

// A rename has one name on each side, a split has several in `to`, and a combine several in `from`.
// Whoever covered all of `from` has covered each of `to`.
pub data SkillChange { from: ChangedSkills, to: ChangedSkills }

// A course's editions are numbered from 1. `note` is what the author told learners about this one.
// A standing comes from every edition, so its lists are Frozen, and reading them copies nothing.
pub data Edition {
  key number: Int,
  lessons: Frozen<List<Lesson>>,
  note: Summary,
  published_at: Moment,

  // These lead from the skills of the edition before to this one's, in order.
  changes: Frozen<List<SkillChange>> = Frozen.of([]),
}

pub fn total_minutes(lessons: [Lesson]) -> Int { lessons.sum(lesson => lesson.minutes) }

// Whether a draft with these lessons and changes is just the current edition again. A rename and a
// rename back leave the lessons as they were, but are still changes.
pub fn is_unchanged(lessons: [Lesson], changes: [SkillChange], current: [Lesson]) -> Bool {
  lessons == current and changes.is_empty()
}

// Gives each skill once, in the order that it's first taught.
pub fn skills_of(lessons: [Lesson]) -> List<Skill> {
  Set.of(lessons.flat_map(lesson => lesson.skills)).into_list()
}

// Whether the lessons teach all that the skill becomes by these changes.
pub spec fn still_teaches(lessons: [Lesson], changes: [SkillChange], skill: Skill) -> Bool {
  change = changes.first() else return any lesson in lessons { lesson.skills.has(skill) }
  if change.from.has(skill) {
    return every part in change.to { still_teaches(lessons, changes[1..], part) }
  }

  // A name that a change gives means the new skill from then on.
  not change.to.has(skill) and still_teaches(lessons, changes[1..], skill)
}

// Gives the skills of `before` that `after` no longer teaches in full, once the changes are made.
// They're in the order that they're first taught.
pub fn dropped_skills(before: [Lesson], changes: [SkillChange], after: [Lesson]) -> List<Skill> {
  claim every skill: Skill {
    result.has(skill)
      == ((any lesson in before { lesson.skills.has(skill) })
        and not still_teaches(after, changes, skill))
  }

  var kept = Set.of(after.flat_map(lesson => lesson.skills))
  for i, change in reverse changes {
    invariant every skill: Skill { kept.has(skill) == still_teaches(after, changes[i..], skill) }

    is_whole = change.to.all(skill => kept.has(skill))
    remove_all(edit kept, change.from + change.to)
    if is_whole { kept.extend(change.from) }
  }

  skills_of(before).filter(skill => not kept.has(skill))
}

// Gives the skills that these are after the changes, or are a part of.
pub fn became(take skills: Set<Skill>, changes: [SkillChange]) -> Set<Skill> {
  for change in changes {
    if not change.from.any(skill => skills.has(skill)) { continue }
    remove_all(edit skills, change.from)
    skills.extend(change.to)
  }

  skills
}

pub fn remove_all(edit skills: Set<Skill>, unwanted: [Skill]) {
  claim every skill: Skill {
    skills.has(skill) == ((old skills).has(skill) and not unwanted.has(skill))
  }

  for skill in unwanted { _ = skills.swap_remove(skill) }
}

// Lists up to ten skills in a sentence, and counts the rest.
pub fn quoted(skills: [Skill]) -> Text {
  var parts = skills[..min(skills.size, 10)].map(skill => "“{skill}”")
  if skills.size > parts.size {
    parts.push("{(skills.size - parts.size).with_commas()} more")
  }

  last = parts.pop() else return ""
  if parts.is_empty() { last } else { "{parts.join(", ")} and {last}" }
}

// Puts the lesson at `from` just before the one with `next_id`, or last if there's no such lesson.
pub fn move_lesson(edit lessons: List<Lesson>, from: Int, next_id: Text?) {
  require 0 <= from < lessons.size
  claim is_permutation(lessons, old lessons)

  moved = lessons.remove(from)
  to = lessons.find_where(lesson => lesson.id == next_id) else lessons.size
  lessons.insert(to, moved)
}
