// How a learner's completed work earns credit for lessons.
part proofs/credit

import ../share/syllabus { Edition, Lesson, Skill }
import ./coverage { Credit, Credits, earns, has_learned, is_credited }

// A lesson that a learner has checked off, as it was in the edition where they took it.
pub data Work { edition: Int, lesson_id: Text, title: Text, skills: List<Skill>, done_at: Moment }

// What a screen shows of a piece of work.
pub data FinishedLesson { edition: Int, title: Text, done_at: Moment }

pub fn Work.shown(self) -> FinishedLesson {
  FinishedLesson { edition: @edition, title: @title, done_at: @done_at }
}

pub type Status = done | credited | to_do

// A finished lesson, with the skills that it supplies to another, in whole or in part. It taught
// each of them as `former_names`, or under its own name if there are none.
pub data Source { lesson: FinishedLesson, skills: List<Skill>, former_names: List<Skill> }

// A lesson on a learner's path. `missing` has the skills that none of their work covers.
pub data Step { lesson: Lesson, status: Status, sources: List<Source>, missing: List<Skill> }

pub spec fn has_learned_all(editions: [Edition], work: [Work], lesson: Lesson) -> Bool {
  every skill in lesson.skills { has_learned(editions, work, skill) }
}

pub spec fn has_checked_off(work: [Work], edition: Edition, lesson: Lesson) -> Bool {
  any finished in work {
    finished.edition == edition.number and finished.lesson_id == lesson.id
  }
}

pub spec fn is_name_for(skill: Skill, name: Skill, former_names: [Skill]) -> Bool {
  if former_names.is_empty() { name == skill } else { former_names.has(name) }
}

// A source is a lesson that the learner really finished, and that earned what it's named for.
pub spec fn is_true_source(
  source: Source,
  lesson: Lesson,
  editions: [Edition],
  work: [Work],
) -> Bool {
  any finished in work {
    source.lesson.edition == finished.edition
      and source.lesson.title == finished.title
      and source.lesson.done_at == finished.done_at
      and not source.skills.is_empty()
      and every skill in source.skills {
        lesson.skills.has(skill) and every name: Skill {
          if is_name_for(skill, name, source.former_names) {
            earns(finished, name, skill, editions, work)
          }
        }
      }
  }
}

// A skill's sources include one for each part that it was combined from.
pub spec fn names_each_part(
  sources: [Source],
  skill: Skill,
  editions: [Edition],
  work: [Work],
) -> Bool {
  (any source in sources { source.skills.has(skill) }) and every finished in work {
    every name: Skill {
      if earns(finished, name, skill, editions, work) {
        any source in sources {
          source.skills.has(skill) and is_name_for(skill, name, source.former_names)
        }
      }
    }
  }
}

// Each skill of the step's lesson has its sources if it's been learned, and is missing otherwise.
pub spec fn is_explained(shown: Step, editions: [Edition], work: [Work]) -> Bool {
  (every source in shown.sources { is_true_source(source, shown.lesson, editions, work) })
    and (every skill in shown.lesson.skills {
      if has_learned(editions, work, skill) {
        names_each_part(shown.sources, skill, editions, work)
      } else {
        shown.missing.has(skill) and not any source in shown.sources { source.skills.has(skill) }
      }
    })
    and every skill in shown.missing {
      shown.lesson.skills.has(skill) and not has_learned(editions, work, skill)
    }
}

pub spec fn due_status(editions: [Edition], lesson: Lesson, work: [Work]) -> Status {
  if not has_learned_all(editions, work, lesson) { return :to_do }
  if editions.last() is some(last) and has_checked_off(work, last, lesson) { return :done }
  :credited
}

// What someone with this work has to be shown of the last of `editions`.
pub spec fn is_path(steps: [Step], editions: [Edition], work: [Work]) -> Bool {
  editions.last() is some(last)
    and steps.size == last.lessons.size
    and every i, lesson in last.lessons {
      steps[i].lesson == lesson
        and steps[i].status == due_status(editions, lesson, work)
        and is_explained(steps[i], editions, work)
    }
}

// Gives the status of each lesson in the last of `editions`, in order.
pub fn statuses(editions: [Edition], work: [Work]) -> List<Status> {
  require not editions.is_empty()
  spec lessons = editions[editions.size - 1].lessons
  claim result.size == lessons.size
  claim every i, lesson in lessons { result[i] == due_status(editions, lesson, work) }

  // Nobody is excused from a lesson for nothing.
  claim if work.is_empty() {
    every status in result { status is :to_do }
  }

  prove every skill: Skill {
    if work.is_empty() { not has_learned(editions, work, skill) }
  } by {
    coverage.no_work_covers_nothing(editions, work, skill)
  }

  current = editions[editions.size - 1]
  covered = coverage.dates_earned(editions, work)
  taken = Set.of(work.filter(it => it.edition == current.number).map(it => it.lesson_id))
  current.lessons.map(lesson => {
    status_of(lesson.skills.all(skill => covered.has(skill)), taken.has(lesson.id))
  })
}

table status_of(is_covered: Bool, is_checked_off: Bool) -> Status {
  false | _     => :to_do
  true  | true  => :done
  true  | false => :credited
}

pub fn path(editions: [Edition], work: [Work]) -> List<Step> {
  require not editions.is_empty()
  claim is_path(result, editions, work)

  lessons = editions[editions.size - 1].lessons
  credits = coverage.credits_earned(editions, work)
  lesson_statuses = statuses(editions, work)
  List.filled_by(lessons.size, i => step(lessons[i], lesson_statuses[i], credits, work))
}

fn step(lesson: Lesson, status: Status, credits: Map<Skill, Credits>, work: [Work]) -> Step {
  claim identical(result.lesson, lesson) and result.status == status
  claim every editions: List<Edition> {
    if every skill: Skill { is_credited(credits.get(skill), skill, editions, work) } {
      is_explained(result, editions, work)
    }
  }

  shares = shares_in(lesson, credits)
  sources = sources_of(shares, work)
  shown = Step {
    lesson,
    status,
    sources,
    missing: lesson.skills.filter(skill => not credits.has(skill)),
  }

  prove every editions: List<Edition> {
    if every skill: Skill { is_credited(credits.get(skill), skill, editions, work) } {
      is_explained(shown, editions, work)
    }
  } by {
    shares_explain(shown, shares, credits, editions, work)
  }

  shown
}

// All that the work at `position` supplies to one skill.
data Share { skill: Skill, position: Int, former_names: List<Skill> }

fn shares_in(lesson: Lesson, credits: Map<Skill, Credits>) -> List<Share> {
  claim are_shares(result, lesson.skills, credits)

  var shares = List<Share>()
  for i, skill in lesson.skills {
    invariant are_shares(shares, lesson.skills[..i], credits)

    if credits.get(skill) is some(listed) { shares.append(shares_of(skill, listed)) }
  }

  shares
}

fn shares_of(skill: Skill, credits: [Credit]) -> List<Share> {
  claim every share in result { share.skill == skill and is_true_share(share, credits) }
  claim every credit in credits { has_share(result, skill, credit.name) }

  credits.group_by(credit => credit.position).map((position, group) => {
    names = group.map(credit => credit.name)
    Share { skill, position, former_names: if names == [skill] { [] } else { names } }
  })
}

// Skills that one lesson taught under the same names go together. The oldest lesson comes first.
fn sources_of(shares: [Share], work: [Work]) -> List<Source> {
  claim are_sources(result, shares, work)

  oldest_first =
    shares.sorted_by(it => (work[it.position].edition, work[it.position].done_at, it.position))
  groups = oldest_first.group_by(share => (share.position, share.former_names))
  sources = groups.map((key, group) => {
    skills = group.map(share => share.skill)
    Source { lesson: work[key.0].shown(), skills, former_names: key.1 }
  })

  prove every i, key in groups.keys() { is_source_at(key.0, sources[i], shares, work) }
  prove every share in shares {
    groups.get((share.position, share.former_names)) is some(group) and group.has(share)
  }

  prove every i, key in groups.keys() {
    sources[i].former_names == key.1
      and every share in groups[key] { sources[i].skills.has(share.skill) }
  }

  sources
}
