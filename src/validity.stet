// What's true of the saved rows, whichever change made them. `State.invariants` tests each row as
// it's saved, and proves from those tests that the State is always valid. So a claim that begins
// with `if db.is_valid()` holds whenever the server is running.
part of state

pub spec fn State.is_valid(self) -> Bool {
  @has_valid_courses() and @has_valid_editions() and @has_valid_work()
}

pub proof fn new_state_is_valid() { claim State {}.is_valid() }

pub spec fn State.has_valid_courses(self) -> Bool {
  every id: Text {
    if @courses.row(id) is some(course) { course.id == id }
  }
}

pub spec fn State.has_valid_editions(self) -> Bool {
  every key: (Text, Int) {
    if @editions.row(key) is some(edition) { @is_valid_edition(key, edition) }
  }
}

// Editions count up from 1. Work is kept by lesson id, so two lessons can't share one.
pub spec fn State.is_valid_edition(self, key: (Text, Int), edition: Edition) -> Bool {
  (course_id, number) = key
  edition.number == number
    and (number == 1 or (number > 1 and @editions.row((course_id, number - 1)) is not none))
    and edition.lessons.all_distinct(lesson => lesson.id)
}

pub spec fn State.has_valid_work(self) -> Bool {
  every key: (Text, Text, Int, Text) {
    if @work.row(key) is some(stored) { @is_valid_work(key, stored) }
  }
}

pub spec fn State.is_valid_work(self, key: (Text, Text, Int, Text), stored: Private<Work>) -> Bool {
  (course_id, learner_id, number, lesson_id) = key
  stored.read(private_rows.read_as(learner_id)) is some(finished)
    and finished.edition == number
    and finished.lesson_id == lesson_id
    and @editions.row((course_id, number)) is some(edition)
    and edition.number == number
    and any lesson in edition.lessons {
      lesson.id == lesson_id and lesson.title == finished.title and lesson.skills == finished.skills
    }
}

// ## The tests that run
// These read only the rows that have changed. `has_same_origin` says that `before` is from earlier
// in the same change.

// The claim lets each mutation's proof use this, without going through the three tests again.
fn check_rows(before: State, after: State, edit checks: saved_state.Checks) {
  claim if checks.have_passed()
      and before.is_valid()
      and after.courses.has_same_origin(before.courses)
      and after.editions.has_same_origin(before.editions)
      and after.work.has_same_origin(before.work) {
    after.is_valid()
  }

  checks.guard_rule("a course is saved under its id", after.changed_courses_fit(before))
  editions_fit = after.changed_editions_fit(before)
  checks.guard_rule("an edition is new, in order, and repeats no lesson id", editions_fit)
  checks.guard_rule("work matches its key and its lesson", after.changed_work_fits(before))
}

fn State.changed_courses_fit(self, before: State) -> Bool {
  claim if result and @courses.has_same_origin(before.courses) and before.has_valid_courses() {
    @has_valid_courses()
  }

  @courses.all_changes(before.courses, (id, _, course) => {
    saved = course else return true
    saved.id == id
  })
}

fn State.changed_editions_fit(self, before: State) -> Bool {
  claim if result and @editions.has_same_origin(before.editions) and before.has_valid_editions() {
    @keeps_editions_of(before) and @has_valid_editions()
  }

  @editions.all_changes(before.editions, (key, was, edition) => {
    was is none and edition is some(added) and @edition_fits(key, added)
  })
}

fn State.changed_work_fits(self, before: State) -> Bool {
  claim if result and @work.has_same_origin(before.work) and @keeps_editions_of(before) {
    if before.has_valid_work() { @has_valid_work() }
  }

  @work.all_changes(before.work, (key, _, stored) => {
    row = stored else return true
    @work_fits(key, row)
  })
}

fn State.edition_fits(self, key: (Text, Int), edition: Edition) -> Bool {
  claim result == @is_valid_edition(key, edition)

  (course_id, number) = key
  is_in_order = number == 1 or (number > 1 and @editions.has((course_id, number - 1)))
  edition.number == number and is_in_order and have_different_ids(edition.lessons)
}

fn State.work_fits(self, key: (Text, Text, Int, Text), stored: Private<Work>) -> Bool {
  claim result == @is_valid_work(key, stored)

  (course_id, learner_id, number, lesson_id) = key
  stored.read(private_rows.read_as(learner_id)) is some(finished)
    and finished.edition == number
    and finished.lesson_id == lesson_id
    and @editions.read((course_id, number), edition => is_taught_in(edition, finished)) == true
}

fn have_different_ids(lessons: [Lesson]) -> Bool {
  claim result == lessons.all_distinct(lesson => lesson.id)
  claim never panics

  for i, lesson in lessons {
    if lessons[..i].any(earlier => earlier.id == lesson.id) { return false }
  }

  true
}

proof fn counts_from_one(numbers: [Int], count: Int) {
  require 0 <= count <= numbers.size
  require every i in 1..numbers.size { numbers[i - 1] < numbers[i] }
  require every number in numbers { number == 1 or (number > 1 and numbers.has(number - 1)) }
  claim every i in 0..count { numbers[i] == i + 1 }

  if count == 0 { return }
  counts_from_one(numbers, count - 1)
}
