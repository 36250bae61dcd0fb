// Whether a learner has finished a course, and how much they have left.
//
// A standing is never saved. It's worked out from the course's editions and the learner's work, so
// publishing has no learners to convert, and can't miss one who finished a moment ago.
part proofs/standing

import ../share/syllabus { Edition, Lesson, Skill, SkillChange, dropped_skills }
import ./coverage { are_dates, change_alike, comes_from, earns, has_learned, has_work_in }
import ./credit { Status, Work, due_status, has_learned_all }

// The first edition that a learner completed, and when.
pub data Finish { edition: Int, at: Moment }

// How much of an edition is checked off, credited or still to do.
pub data Portion { lessons: Int = 0, minutes: Int = 0 }

pub data Progress {
  done: Portion,
  credited: Portion,
  to_do: Portion,
  minutes_left: Int,
  finish: Finish?,
}

// This is about the last of `editions`. Work that was done after an edition was replaced doesn't
// count toward finishing that edition.
pub spec fn has_completed(editions: [Edition], work: [Work]) -> Bool {
  editions.last() is some(last)
    and every lesson in last.lessons { has_learned_all(editions, work, lesson) }
}

pub spec fn has_finished(editions: [Edition], work: [Work]) -> Bool {
  any i in 0..editions.size { has_completed(editions[..i + 1], work) }
}

// That's when its last skill was earned, unless all of them were before the edition came out.
pub spec fn is_completion_date(at: Moment, editions: [Edition], work: [Work]) -> Bool {
  editions.last() is some(last)
    and last.published_at <= at
    and (every finished in work {
      if counts_toward(editions, finished, work) { finished.done_at <= at }
    })
    and (at == last.published_at or any finished in work {
      counts_toward(editions, finished, work) and finished.done_at == at
    })
}

pub spec fn counts_toward(editions: [Edition], finished: Work, work: [Work]) -> Bool {
  editions.last() is some(last) and any lesson in last.lessons {
    any skill in lesson.skills {
      any name: Skill { earns(finished, name, skill, editions, work) }
    }
  }
}

// A finish is in the first edition that was completed, and is none if there's no such edition.
pub spec fn is_finish(reached: Finish?, editions: [Edition], work: [Work]) -> Bool {
  Finish { edition: number, at } = reached else return not has_finished(editions, work)
  any i, edition in editions {
    edition.number == number
      and has_completed(editions[..i + 1], work)
      and is_completion_date(at, editions[..i + 1], work)
      and every earlier in 0..i { not has_completed(editions[..earlier + 1], work) }
  }
}

pub spec fn is_portion(
  portion: Portion,
  status: Status,
  editions: [Edition],
  lessons: [Lesson],
  work: [Work],
) -> Bool {
  portion.lessons == lessons.count(lesson => due_status(editions, lesson, work) == status)
    and portion.minutes == lessons.sum(lesson => if due_status(editions, lesson, work) == status {
      lesson.minutes
    } else {
      0
    })
}

// The figures that someone with this work has to be shown, in the last of `editions`.
pub spec fn is_progress(shown: Progress, editions: [Edition], work: [Work]) -> Bool {
  editions.last() is some(current)
    and is_portion(shown.done, :done, editions, current.lessons, work)
    and is_portion(shown.credited, :credited, editions, current.lessons, work)
    and is_portion(shown.to_do, :to_do, editions, current.lessons, work)
    and is_finish(shown.finish, editions, work)
    and shown.minutes_left == if has_finished(editions, work) { 0 } else { shown.to_do.minutes }
}

// However lessons and skills are split, merged or reordered, someone who completed an edition is
// sent back over nothing that comes only from its skills. The last of `editions` is the next one.
pub proof fn reorganizing_costs_nothing(editions: [Edition], work: [Work], new_lesson: Lesson) {
  require editions.size >= 2, has_completed(editions[..editions.size - 1], work)
  require every skill in new_lesson.skills {
    every origin: Skill {
      if comes_from(skill, origin, editions[editions.size - 1].changes) {
        any lesson in editions[editions.size - 2].lessons { lesson.skills.has(origin) }
      }
    }
  }

  claim has_learned_all(editions, work, new_lesson)
}

// The Publish dialog only warns if a skill is dropped, since no other edition finishes anyone.
pub proof fn only_dropping_finishes(editions: [Edition], work: [Work]) {
  require editions.size >= 2

  spec current = editions[editions.size - 2]
  spec next = editions[editions.size - 1]

  require dropped_skills(current.lessons, next.changes, next.lessons).is_empty()
  require every finished in work { finished.edition != next.number }

  claim if has_completed(editions, work) { has_completed(editions[..editions.size - 1], work) }

  prove every lesson in current.lessons {
    every skill in lesson.skills {
      any later in next.lessons {
        any heir in later.skills { comes_from(heir, skill, next.changes) }
      }
    }
  } by {
    coverage.a_kept_skill_has_an_heir(next.lessons, next.changes, 0, skill, skill)
  }
}

// Each lesson is an earlier one, with just the skills that the changes make from that one's.
pub spec fn only_skills_differ(
  earlier: [Lesson],
  changes: [SkillChange],
  lessons: [Lesson],
) -> Bool {
  lessons.size == earlier.size and every i, lesson in lessons {
    lesson.id == earlier[i].id and lesson.minutes == earlier[i].minutes and every origin: Skill {
      earlier[i].skills.has(origin)
        == any skill in lesson.skills { comes_from(skill, origin, changes) }
    }
  }
}

// An edition that only changes skills leaves everyone the same lessons to do, the same time left,
// and the same finish and date. drafting/changing_skills.stet proves that changes alone make such
// an edition.
pub proof fn changing_skills_costs_nothing(
  before: Progress,
  after: Progress,
  editions: [Edition],
  work: [Work],
) {
  require editions.size >= 2

  spec earlier = editions[..editions.size - 1]
  spec current = editions[editions.size - 2]
  spec next = editions[editions.size - 1]

  require only_skills_differ(current.lessons, next.changes, next.lessons)
  require is_numbered(editions), every finished in work { finished.edition != next.number }
  require is_progress(before, earlier, work), is_progress(after, editions, work)

  claim every i, lesson in next.lessons {
    has_learned_all(editions, work, lesson) == has_learned_all(earlier, work, current.lessons[i])
  }

  claim after.to_do == before.to_do and after.minutes_left == before.minutes_left
  claim after.finish == before.finish

  prove every i, lesson in next.lessons {
    has_learned_all(editions, work, lesson) == has_learned_all(earlier, work, current.lessons[i])
  }

  prove has_completed(editions, work) == has_completed(earlier, work)
  prove every i in 0..earlier.size { identical(earlier[..i + 1], editions[..i + 1]) }
  prove has_finished(editions, work) == has_finished(earlier, work)
  if before.finish is some(reached) {
    a_finish_is_final(reached, earlier, work, after.finish, editions, work)
  }
}

// All that may differ is the date of a finish in the new edition, which wasn't out yet.
pub spec fn is_as_forecast(real: Progress, forecast: Progress, new_number: Int) -> Bool {
  real == Progress { ..forecast, finish: real.finish }
    and real.finish?.edition == forecast.finish?.edition
    and (real.finish == forecast.finish or real.finish?.edition == new_number)
}

fn completes(edition: Edition, dates: Map<Skill, Moment>) -> Bool {
  claim result == every lesson in edition.lessons {
    every skill in lesson.skills { dates.has(skill) }
  }

  // Most learners lack the last lessons, so it's quickest to begin there.
  lacking =
    edition.lessons.find_last_where(lesson => not lesson.skills.all(skill => dates.has(skill)))
  lacking is none
}

// `editions` has the oldest first.
pub fn finish(editions: [Edition], work: [Work]) -> Finish? {
  claim (result is not none) == has_finished(editions, work)
  claim is_finish(result, editions, work)

  order = coverage.oldest_first(work)
  var dates = Map<Skill, Moment>()
  for i, edition in editions {
    invariant are_dates(dates, editions[..i], work)
    invariant every earlier in 0..i { not has_completed(editions[..earlier + 1], work) }

    coverage.advance(edit dates, editions[..i + 1], work, order)
    if completes(edition, dates) {
      return Finish { edition: edition.number, at: completed_at(editions[..i + 1], dates) }
    }
  }

  none
}

// Whether this work has finished the course, but wouldn't have without the tick on that lesson.
pub fn rests_on(editions: [Edition], work: [Work], edition: Int, lesson_id: Str) -> Bool {
  claim if result { has_finished(editions, work) }
  claim every left: List<Work> {
    if has_finished(editions, work) and is_rest_of(left, work, edition, lesson_id) {
      result == not has_finished(editions, left)
    }
  }

  if finish(editions, work) is none { return false }
  rest = work.filter(it => it.edition != edition or it.lesson_id != lesson_id)
  prove is_rest_of(rest, work, edition, lesson_id)
  prove every left: List<Work> {
    if is_rest_of(left, work, edition, lesson_id) {
      has_finished(editions, left) == has_finished(editions, rest)
    }
  } by {
    more_work_keeps_a_finish(editions, left, rest)
    more_work_keeps_a_finish(editions, rest, left)
  }

  finish(editions, rest) is none
}

// `left` has all of `work` but that one tick, in any order.
pub spec fn is_rest_of(left: [Work], work: [Work], edition: Int, lesson_id: Str) -> Bool {
  (every it in work {
    left.has(it) or (it.edition == edition and it.lesson_id == lesson_id)
  })
    and every it in left {
      work.has(it) and (it.edition != edition or it.lesson_id != lesson_id)
    }
}

// Gives when the last of `editions` was completed.
fn completed_at(editions: [Edition], dates: Map<Skill, Moment>) -> Moment {
  claim every work: List<Work> {
    if are_dates(dates, editions, work) { is_completion_date(result, editions, work) }
  }

  edition = editions[editions.size - 1]
  skills = edition.lessons.flat_map(lesson => lesson.skills)
  earned = skills.map(skill => dates.get(skill) else panic("the edition was completed"))
  max(earned.max() else edition.published_at, edition.published_at)
}

// Gives a learner's progress in the last of `editions`.
pub fn progress(editions: [Edition], work: [Work]) -> Progress {
  require not editions.is_empty()
  claim is_progress(result, editions, work)

  current = editions[editions.size - 1]
  statuses = credit.statuses(editions, work)
  var done = Portion {}, credited = Portion {}, to_do = Portion {}
  for i, lesson in current.lessons {
    invariant is_portion(done, :done, editions, current.lessons[..i], work)
    invariant is_portion(credited, :credited, editions, current.lessons[..i], work)
    invariant is_portion(to_do, :to_do, editions, current.lessons[..i], work)

    match statuses[i] {
      :done => done.add(lesson)
      :credited => credited.add(lesson)
      :to_do => to_do.add(lesson)
    }
  }

  reached = finish(editions, work)
  minutes_left = if reached is none { to_do.minutes } else { 0 }
  Progress { done, credited, to_do, minutes_left, finish: reached }
}

fn Portion.add(edit self, lesson: Lesson) {
  @lessons += 1
  @minutes += lesson.minutes
}
