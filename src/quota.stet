// How much one account may store.
import settings
import server/backend { User }
import server/private_rows
import ../share/syllabus { Edition, Lesson, SkillChange }
import ./state { Draft, State }

// These are for each account. `size` is the total for all of its courses.
pub data Limits { courses: Int = 100, size: Int = 10_000_000 }

pub fn limits_from_settings() -> Limits {
  usual = Limits {}
  Limits {
    courses: settings.int("MAX_COURSES", 0) else usual.courses,
    size: settings.int("MAX_ACCOUNT_SIZE", 0) else usual.size,
  }
}

// ## Sizes

pub fn size_of_lessons(lessons: [Lesson]) -> Int { lessons.sum(lesson_size) }

fn lesson_size(lesson: Lesson) -> Int {
  Lesson { title, notes, skills, .. } = lesson
  200 + title.char_count() + notes.char_count() + skills.sum(skill => skill.char_count())
}

fn size_of_changes(changes: [SkillChange]) -> Int {
  changes.sum(change => {
    200 + change.from.sum(name => name.char_count()) + change.to.sum(name => name.char_count())
  })
}

pub fn size_of_draft(draft: Draft) -> Int {
  size_of_lessons(draft.lessons) + size_of_changes(draft.changes)
}

// Publishing adds just this, since the next draft begins with the same lessons, and the changes
// move from the draft to the edition.
pub fn edition_size(lessons: [Lesson]) -> Int { 600 + size_of_lessons(lessons) }

fn published_size(edition: Edition) -> Int {
  edition_size(edition.lessons) + size_of_changes(edition.changes)
}

// A draft counts as the Draft tab shows it, so it has a size even if it has no row.
fn draft_size(db: State, course_id: Str) -> Int {
  db.drafts.read(course_id, stored => {
    reader = private_rows.read_as(stored.owner)
    size_of_draft(stored.read(reader) else panic("its owner can read it"))
  }) else size_of_lessons(db.current_edition(course_id)?.lessons else [])
}

// ## Each account's total
// Adding this up for each change would take time for all that the account has ever stored.

pub fn size_used(db: State, author_id: Str) -> Int { db.sizes.get(author_id) else 0 }

// A start calls this, since the totals aren't saved.
pub fn count_sizes(edit db: State) {
  var totals = Map<Text, Int>()
  for row in db.courses.all() {
    course = row.value()
    published = db.editions_of(course.id).sum(published_size)
    totals.get_or_insert(course.author_id, 0) += draft_size(db, course.id) + published
  }

  for author_id, total in totals { db.sizes.put(author_id, total) }
}

// Every change calls this. The rules only let `user_id` change a course of their own.
pub fn count_change(before: State, edit after: State, user_id: Str) {
  var changed_ids = Set<Text>()
  _ = after.drafts.all_changes(before.drafts, (course_id, _, _) => {
    changed_ids.add(course_id)
    true
  })

  _ = after.editions.all_changes(before.editions, ((course_id, _), _, _) => {
    changed_ids.add(course_id)
    true
  })

  if changed_ids.is_empty() { return }
  var growth = Int(after.editions.total_change(before.editions, published_size))
  for id in changed_ids { growth += draft_size(after, id) - draft_size(before, id) }
  after.sizes.put(user_id, size_used(before, user_id) + growth)
}

// ## Refusals

// An account that's over its limit may still make a change that adds nothing.
pub spec fn has_room(db: State, user: User, growth: Int) -> Bool {
  growth <= 0 or (db.sizes.row(user.id) else 0) + growth <= db.limits.size
}

// Returns why the user's courses can't grow by this much, or none if they can.
pub fn size_refusal(db: State, user: User, growth: Int) -> Text? {
  claim (result is none) == has_room(db, user, growth)

  (limit, used) = (db.limits.size, size_used(db, user.id))
  if growth <= 0 or used + growth <= limit { return none }
  "Your courses can have a total size of {limit.with_commas()}. You've used {used.with_commas()}, and this needs {growth.with_commas()} more."
}

// Returns why the user can't start another course, or none if they can.
pub fn course_refusal(db: State, user_id: Str) -> Text? {
  (limit, used) = (db.limits.courses, db.course_count(user_id))
  if used < limit { return none }
  "An account can have up to {limit.with_noun("course", "courses")}, and you have {used.with_commas()}."
}
