// How a learner's completed work earns credit for lessons.
import ../share/syllabus { Edition, Lesson, Skill }
import ./coverage { Credit, Credits, earns, has_learned }

// A lesson that a learner has checked off, as it was in the edition where they took it.
pub data Work { edition: Int, lesson_id: Text, title: Text, skills: List<Skill>, done_at: Moment }

// What a screen shows of a piece of work.
pub data FinishedLesson { edition: Int, title: Text, done_at: Moment }

pub fn Work.shown(self) -> FinishedLesson {
  FinishedLesson { edition: @edition, title: @title, done_at: @done_at }
}

pub type Status = done | credited | to_do

// A finished lesson, with the skills that it supplies to another, in whole or in part. It taught
// each of them as `former_names`, or under its own name if there are none.
pub data Source { lesson: FinishedLesson, skills: List<Skill>, former_names: List<Skill> }

// A lesson on a learner's path. `missing` has the skills that none of their work covers.
pub data Step { lesson: Lesson, status: Status, sources: List<Source>, missing: List<Skill> }

pub spec fn has_learned_all(editions: [Edition], work: [Work], lesson: Lesson) -> Bool {
  every skill in lesson.skills { has_learned(editions, work, skill) }
}

pub spec fn has_checked_off(work: [Work], edition: Edition, lesson: Lesson) -> Bool {
  any finished in work {
    finished.edition == edition.number and finished.lesson_id == lesson.id
  }
}

// A source is a lesson that the learner really finished, and that earned what it's named for.
pub spec fn is_true_source(
  source: Source,
  lesson: Lesson,
  editions: [Edition],
  work: [Work],
) -> Bool {
  any finished in work {
    source.lesson.edition == finished.edition
      and source.lesson.title == finished.title
      and source.lesson.done_at == finished.done_at
      and not source.skills.is_empty()
      and every skill in source.skills {
        lesson.skills.has(skill)
          and if source.former_names.is_empty() {
            earns(finished, skill, skill, editions, work)
          } else {
            every name in source.former_names { earns(finished, name, skill, editions, work) }
          }
      }
  }
}

// Each skill of the step's lesson has a source if it's been learned, and is missing otherwise.
pub spec fn is_explained(shown: Step, editions: [Edition], work: [Work]) -> Bool {
  (every source in shown.sources { is_true_source(source, shown.lesson, editions, work) })
    and (every skill in shown.lesson.skills {
      shown.missing.has(skill) or any source in shown.sources { source.skills.has(skill) }
    })
    and every skill in shown.missing {
      shown.lesson.skills.has(skill) and not has_learned(editions, work, skill)
    }
}

pub spec fn due_status(editions: [Edition], lesson: Lesson, work: [Work]) -> Status {
  if not has_learned_all(editions, work, lesson) { return :to_do }
  if editions.last() is some(last) and has_checked_off(work, last, lesson) { return :done }
  :credited
}

// What someone with this work has to be shown of the last of `editions`.
pub spec fn is_path(steps: [Step], editions: [Edition], work: [Work]) -> Bool {
  editions.last() is some(last)
    and steps.size == last.lessons.size
    and every i, lesson in last.lessons {
      steps[i].lesson == lesson
        and steps[i].status == due_status(editions, lesson, work)
        and is_explained(steps[i], editions, work)
    }
}

// Gives the status of each lesson in the last of `editions`, in order.
pub fn statuses(editions: [Edition], work: [Work]) -> List<Status> {
  require not editions.is_empty()
  spec lessons = editions[editions.size - 1].lessons
  claim result.size == lessons.size
  claim every i, lesson in lessons { result[i] == due_status(editions, lesson, work) }

  // Nobody is excused from a lesson for nothing.
  claim if work.is_empty() {
    every status in result { status is :to_do }
  }

  current = editions[editions.size - 1]
  covered = coverage.dates_earned(editions, work)
  taken = Set.of(work.filter(it => it.edition == current.number).map(it => it.lesson_id))
  current.lessons.map(lesson => {
    status_of(lesson.skills.all(skill => covered.has(skill)), taken.has(lesson.id))
  })
}

table status_of(is_covered: Bool, is_checked_off: Bool) -> Status {
  false | _     => :to_do
  true  | true  => :done
  true  | false => :credited
}

pub fn path(editions: [Edition], work: [Work]) -> List<Step> {
  require not editions.is_empty()
  claim is_path(result, editions, work)

  lessons = editions[editions.size - 1].lessons
  credits = coverage.credits_earned(editions, work)
  lesson_statuses = statuses(editions, work)
  List.filled_by(lessons.size, i => step(lessons[i], lesson_statuses[i], credits, work))
}

fn step(lesson: Lesson, status: Status, credits: Map<Skill, Credits>, work: [Work]) -> Step {
  // By the work's position, and the skills' former names.
  var supplied = Map<(Int, List<Skill>), List<Skill>>()
  for skill in lesson.skills {
    for position, names in names_by_position(credits.get(skill) else continue) {
      former_names: List<Skill> = if names == [skill] { [] } else { names }
      supplied.get_or_insert((position, former_names), []).push(skill)
    }
  }

  oldest_first = supplied.keys().sorted_by(((at, _)) => (work[at].edition, work[at].done_at, at))
  sources = oldest_first.map(key => {
    Source { lesson: work[key.0].shown(), skills: supplied[key], former_names: key.1 }
  })

  Step { lesson, status, sources, missing: lesson.skills.filter(skill => not credits.has(skill)) }
}

fn names_by_position(credits: [Credit]) -> Map<Int, List<Skill>> {
  var names = Map<Int, List<Skill>>()
  for credit in credits { names.get_or_insert(credit.position, []).push(credit.name) }
  names
}
