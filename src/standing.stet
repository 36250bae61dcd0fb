// Whether a learner has finished a course, and how much they have left.
//
// A standing is never saved. It's worked out from the course's editions and the learner's work, so
// publishing has no learners to convert, and can't miss one who finished a moment ago.
import ../share/syllabus { Edition, Lesson }
import ./credit { Work, has_learned_all }

// The first edition that a learner completed, and when.
pub data Finish { edition: Int, at: Moment }

// How much of an edition is checked off, credited or still to do.
pub data Portion { lessons: Int = 0, minutes: Int = 0 }

pub data Progress {
  done: Portion,
  credited: Portion,
  to_do: Portion,
  minutes_left: Int,
  finish: Finish?,
}

// Work that was done after an edition was replaced doesn't count toward finishing that edition.
pub spec fn has_completed(edition: Edition, work: [Work]) -> Bool {
  every lesson in edition.lessons {
    every skill in lesson.skills {
      any finished in work {
        finished.edition <= edition.number and finished.skills.has(skill)
      }
    }
  }
}

pub spec fn has_finished(editions: [Edition], work: [Work]) -> Bool {
  any edition in editions { has_completed(edition, work) }
}

// However lessons are split, merged or reordered, someone who completed an edition is sent back
// over none of its skills.
pub proof fn reorganizing_costs_nothing(completed: Edition, work: [Work], new_lesson: Lesson) {
  require has_completed(completed, work)
  require every skill in new_lesson.skills {
    any lesson in completed.lessons { lesson.skills.has(skill) }
  }

  claim has_learned_all(work, new_lesson)
}

fn completes(edition: Edition, work: [Work]) -> Bool {
  claim result == has_completed(edition, work)

  covered = credit.covered_skills(work.filter(finished => finished.edition <= edition.number))
  edition.lessons.all(lesson => credit.is_covered(lesson, covered))
}

// `editions` has the oldest first.
pub fn finish(editions: [Edition], work: [Work]) -> Finish? {
  claim (result is not none) == has_finished(editions, work)

  completed = try editions.first_where(edition => completes(edition, work))
  Finish { edition: completed.number, at: completed_at(completed, work) }
}

// That's when the last skill was covered, unless all of them were before the edition came out.
fn completed_at(edition: Edition, work: [Work]) -> Moment {
  sources = credit.path(edition, work).flat_map(step => step.sources)
  last_work = sources.map(source => source.lesson.done_at).max() else edition.published_at
  max(last_work, edition.published_at)
}

// Gives a learner's progress in the last of `editions`.
pub fn progress(editions: [Edition], work: [Work]) -> Progress {
  require not editions.is_empty()
  spec lessons = editions[editions.size - 1].lessons
  claim (result.finish is not none) == has_finished(editions, work)
  claim result.to_do.minutes
    == lessons.sum(lesson => if has_learned_all(work, lesson) { 0 } else { lesson.minutes })
  claim result.done.lessons + result.credited.lessons
    == lessons.count(lesson => has_learned_all(work, lesson))
  claim result.minutes_left == if has_finished(editions, work) { 0 } else { result.to_do.minutes }

  current = editions[editions.size - 1]
  statuses = credit.statuses(current, work)
  var done = Portion {}, credited = Portion {}, to_do = Portion {}
  for i, lesson in current.lessons {
    match statuses[i] {
      :done => done.add(lesson)
      :credited => credited.add(lesson)
      :to_do => to_do.add(lesson)
    }
  }

  reached = finish(editions, work)
  minutes_left = if reached is none { to_do.minutes } else { 0 }
  Progress { done, credited, to_do, minutes_left, finish: reached }
}

fn Portion.add(edit self, lesson: Lesson) {
  @lessons += 1
  @minutes += lesson.minutes
}
