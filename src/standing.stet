// Whether a learner has finished a course, and how much they have left.
//
// A standing is never saved. It's worked out from the course's editions and the learner's work, so
// publishing has no learners to convert, and can't miss one who finished a moment ago.
part proofs/standing

import ../share/syllabus { Edition, Lesson, Skill, dropped_skills }
import ./credit { Status, Work, due_status, earns, has_learned, has_learned_all }

// The first edition that a learner completed, and when.
pub data Finish { edition: Int, at: Moment }

// How much of an edition is checked off, credited or still to do.
pub data Portion { lessons: Int = 0, minutes: Int = 0 }

pub data Progress {
  done: Portion,
  credited: Portion,
  to_do: Portion,
  minutes_left: Int,
  finish: Finish?,
}

// Work that was done after an edition was replaced doesn't count toward finishing that edition.
pub spec fn has_completed(edition: Edition, work: [Work]) -> Bool {
  every lesson in edition.lessons {
    every skill in lesson.skills {
      any finished in work {
        finished.edition <= edition.number and finished.skills.has(skill)
      }
    }
  }
}

pub spec fn has_finished(editions: [Edition], work: [Work]) -> Bool {
  any edition in editions { has_completed(edition, work) }
}

// That's when its last skill was earned, unless all of them were before the edition came out.
pub spec fn is_completion_date(at: Moment, edition: Edition, work: [Work]) -> Bool {
  edition.published_at <= at
    and (every finished in work {
      if counts_toward(edition, finished, work) { finished.done_at <= at }
    })
    and (at == edition.published_at or any finished in work {
      counts_toward(edition, finished, work) and finished.done_at == at
    })
}

pub spec fn counts_toward(edition: Edition, finished: Work, work: [Work]) -> Bool {
  any lesson in edition.lessons {
    any skill in lesson.skills { earns(finished, skill, work) }
  }
}

// A finish is in the first edition that was completed, and is none if there's no such edition.
pub spec fn is_finish(reached: Finish?, editions: [Edition], work: [Work]) -> Bool {
  Finish { edition: number, at } = reached else return not has_finished(editions, work)
  any i, edition in editions {
    edition.number == number
      and has_completed(edition, work)
      and is_completion_date(at, edition, work)
      and every earlier in 0..i { not has_completed(editions[earlier], work) }
  }
}

pub spec fn is_portion(
  portion: Portion,
  status: Status,
  edition: Edition,
  lessons: [Lesson],
  work: [Work],
) -> Bool {
  portion.lessons == lessons.count(lesson => due_status(edition, lesson, work) == status)
    and portion.minutes == lessons.sum(lesson => if due_status(edition, lesson, work) == status {
      lesson.minutes
    } else {
      0
    })
}

// The figures that someone with this work has to be shown, in the last of `editions`.
pub spec fn is_progress(shown: Progress, editions: [Edition], work: [Work]) -> Bool {
  editions.last() is some(current)
    and is_portion(shown.done, :done, current, current.lessons, work)
    and is_portion(shown.credited, :credited, current, current.lessons, work)
    and is_portion(shown.to_do, :to_do, current, current.lessons, work)
    and is_finish(shown.finish, editions, work)
    and shown.minutes_left == if has_finished(editions, work) { 0 } else { shown.to_do.minutes }
}

// However lessons are split, merged or reordered, someone who completed an edition is sent back
// over none of its skills.
pub proof fn reorganizing_costs_nothing(completed: Edition, work: [Work], new_lesson: Lesson) {
  require has_completed(completed, work)
  require every skill in new_lesson.skills {
    any lesson in completed.lessons { lesson.skills.has(skill) }
  }

  claim has_learned_all(work, new_lesson)
}

// The Publish dialog only warns if a skill is dropped, since no other edition finishes anyone.
pub proof fn only_dropping_finishes(current: Edition, next: Edition, work: [Work]) {
  require dropped_skills(current.lessons, next.lessons).is_empty()
  require every finished in work { finished.edition <= current.number }
  claim if has_completed(next, work) { has_completed(current, work) }
}

// All that may differ is the date of a finish in the new edition, which wasn't out yet.
pub spec fn is_as_forecast(real: Progress, forecast: Progress, new_number: Int) -> Bool {
  real == Progress { ..forecast, finish: real.finish }
    and real.finish?.edition == forecast.finish?.edition
    and (real.finish == forecast.finish or real.finish?.edition == new_number)
}

// The edition and the date of the work that earned a skill.
data Earned { edition: Int, at: Moment }

spec fn is_earned_by(earned: Map<Skill, Earned>, work: [Work]) -> Bool {
  every skill: Skill {
    if earned.get(skill) is some(first) {
      any finished in work {
        earns(finished, skill, work)
          and finished.edition == first.edition
          and finished.done_at == first.at
      }
    } else {
      not has_learned(work, skill)
    }
  }
}

fn earned_skills(work: [Work]) -> Map<Skill, Earned> {
  claim is_earned_by(result, work)

  oldest_first = work.sorted_by(finished => (finished.edition, finished.done_at))
  var earned = Map<Skill, Earned>()
  for i, finished in oldest_first {
    invariant is_earned_by(earned, oldest_first[..i])

    add_new_skills(edit earned, finished)
  }

  earned
}

fn add_new_skills(edit earned: Map<Skill, Earned>, finished: Work) {
  claim every skill: Skill {
    if finished.skills.has(skill) and not (old earned).has(skill) {
      earned.get(skill) == Earned { edition: finished.edition, at: finished.done_at }
    } else {
      earned.get(skill) == (old earned).get(skill)
    }
  }

  for skill in finished.skills {
    if earned.has(skill) { continue }
    earned[skill] = Earned { edition: finished.edition, at: finished.done_at }
  }
}

fn completes(edition: Edition, earned: Map<Skill, Earned>) -> Bool {
  claim every work: List<Work> {
    if is_earned_by(earned, work) { result == has_completed(edition, work) }
  }

  // Most learners lack the last lessons, so it's quickest to begin there.
  lacking = edition.lessons.find_last_where(lesson => {
    not lesson.skills.all(
      skill => earned.get(skill) is some(first) and first.edition <= edition.number
    )
  })

  lacking is none
}

// `editions` has the oldest first.
pub fn finish(editions: [Edition], work: [Work]) -> Finish? {
  claim (result is not none) == has_finished(editions, work)
  claim is_finish(result, editions, work)

  earned = earned_skills(work)
  completed = try editions.first_where(edition => completes(edition, earned))
  Finish { edition: completed.number, at: completed_at(completed, earned) }
}

// Whether this work has finished the course, but wouldn't have without the tick on that lesson.
pub fn rests_on(editions: [Edition], work: [Work], edition: Int, lesson_id: Str) -> Bool {
  claim if result { has_finished(editions, work) }
  claim every left: List<Work> {
    if has_finished(editions, work) and is_rest_of(left, work, edition, lesson_id) {
      result == not has_finished(editions, left)
    }
  }

  if finish(editions, work) is none { return false }
  rest = work.filter(it => it.edition != edition or it.lesson_id != lesson_id)
  prove is_rest_of(rest, work, edition, lesson_id)
  finish(editions, rest) is none
}

// `left` has all of `work` but that one tick, in any order.
pub spec fn is_rest_of(left: [Work], work: [Work], edition: Int, lesson_id: Str) -> Bool {
  (every it in work {
    left.has(it) or (it.edition == edition and it.lesson_id == lesson_id)
  })
    and every it in left {
      work.has(it) and (it.edition != edition or it.lesson_id != lesson_id)
    }
}

fn completed_at(edition: Edition, earned: Map<Skill, Earned>) -> Moment {
  claim every work: List<Work> {
    if is_earned_by(earned, work) { is_completion_date(result, edition, work) }
  }

  skills = edition.lessons.flat_map(lesson => lesson.skills)
  dates = skills.map(skill => earned.get(skill)?.at else panic("the edition was completed"))
  max(dates.max() else edition.published_at, edition.published_at)
}

// Gives a learner's progress in the last of `editions`.
pub fn progress(editions: [Edition], work: [Work]) -> Progress {
  require not editions.is_empty()
  claim is_progress(result, editions, work)

  current = editions[editions.size - 1]
  statuses = credit.statuses(current, work)
  var done = Portion {}, credited = Portion {}, to_do = Portion {}
  for i, lesson in current.lessons {
    invariant is_portion(done, :done, current, current.lessons[..i], work)
    invariant is_portion(credited, :credited, current, current.lessons[..i], work)
    invariant is_portion(to_do, :to_do, current, current.lessons[..i], work)

    match statuses[i] {
      :done => done.add(lesson)
      :credited => credited.add(lesson)
      :to_do => to_do.add(lesson)
    }
  }

  reached = finish(editions, work)
  minutes_left = if reached is none { to_do.minutes } else { 0 }
  Progress { done, credited, to_do, minutes_left, finish: reached }
}

fn Portion.add(edit self, lesson: Lesson) {
  @lessons += 1
  @minutes += lesson.minutes
}
