// How a learner's completed work earns credit for lessons.
import ../share/syllabus { Edition, Lesson, Skill }

// A lesson that a learner has checked off, as it was in the edition where they took it.
pub data Work { edition: Int, lesson_id: Text, title: Text, skills: List<Skill>, done_at: Moment }

// What a screen shows of a piece of work.
pub data FinishedLesson { edition: Int, title: Text, done_at: Moment }

pub fn Work.shown(self) -> FinishedLesson {
  FinishedLesson { edition: @edition, title: @title, done_at: @done_at }
}

pub type Status = done | credited | to_do

// A finished lesson, with the skills that it supplies to another.
pub data Source { lesson: FinishedLesson, skills: List<Skill> }

// A lesson on a learner's path. `missing` has the skills that none of their work covers.
pub data Step { lesson: Lesson, status: Status, sources: List<Source>, missing: List<Skill> }

pub spec fn has_learned(work: [Work], skill: Skill) -> Bool {
  any finished in work { finished.skills.has(skill) }
}

pub spec fn has_learned_all(work: [Work], lesson: Lesson) -> Bool {
  every skill in lesson.skills { has_learned(work, skill) }
}

pub spec fn has_checked_off(work: [Work], edition: Edition, lesson: Lesson) -> Bool {
  any finished in work {
    finished.edition == edition.number and finished.lesson_id == lesson.id
  }
}

// An earlier edition's work comes first, even if the clock has been set back since.
pub spec fn is_no_later(first: Work, second: Work) -> Bool {
  first.edition < second.edition
    or (first.edition == second.edition and first.done_at <= second.done_at)
}

// A skill is earned by the first piece of work that taught it.
pub spec fn earns(finished: Work, skill: Skill, work: [Work]) -> Bool {
  finished.skills.has(skill) and every other in work {
    if other.skills.has(skill) { is_no_later(finished, other) }
  }
}

// A source is a lesson that the learner really finished, and that earned what it's named for.
pub spec fn is_true_source(source: Source, lesson: Lesson, work: [Work]) -> Bool {
  any finished in work {
    source.lesson.edition == finished.edition
      and source.lesson.title == finished.title
      and source.lesson.done_at == finished.done_at
      and not source.skills.is_empty()
      and every skill in source.skills { lesson.skills.has(skill) and earns(finished, skill, work) }
  }
}

// Each skill of the step's lesson has a source if it's been learned, and is missing otherwise.
pub spec fn is_explained(shown: Step, work: [Work]) -> Bool {
  (every source in shown.sources { is_true_source(source, shown.lesson, work) })
    and (every skill in shown.lesson.skills {
      shown.missing.has(skill) or any source in shown.sources { source.skills.has(skill) }
    })
    and every skill in shown.missing {
      shown.lesson.skills.has(skill) and not has_learned(work, skill)
    }
}

pub spec fn due_status(edition: Edition, lesson: Lesson, work: [Work]) -> Status {
  if not has_learned_all(work, lesson) { return :to_do }
  if has_checked_off(work, edition, lesson) { :done } else { :credited }
}

// What someone with this work has to be shown of an edition.
pub spec fn is_path(steps: [Step], edition: Edition, work: [Work]) -> Bool {
  steps.size == edition.lessons.size and every i, lesson in edition.lessons {
    steps[i].lesson == lesson
      and steps[i].status == due_status(edition, lesson, work)
      and is_explained(steps[i], work)
  }
}

pub fn covered_skills(work: [Work]) -> Set<Skill> {
  claim every skill: Skill { result.has(skill) == has_learned(work, skill) }

  Set.of(work.flat_map(finished => finished.skills))
}

pub fn is_covered(lesson: Lesson, covered: Set<Skill>) -> Bool {
  lesson.skills.all(skill => covered.has(skill))
}

// Gives the status of each of the edition's lessons, in order.
pub fn statuses(edition: Edition, work: [Work]) -> List<Status> {
  claim result.size == edition.lessons.size
  claim every i, lesson in edition.lessons { result[i] == due_status(edition, lesson, work) }

  // Nobody is excused from a lesson for nothing.
  claim if work.is_empty() {
    every status in result { status is :to_do }
  }

  covered = covered_skills(work)
  taken = Set.of(work.filter(it => it.edition == edition.number).map(it => it.lesson_id))
  edition.lessons.map(lesson => status_of(is_covered(lesson, covered), taken.has(lesson.id)))
}

table status_of(is_covered: Bool, is_checked_off: Bool) -> Status {
  false | _     => :to_do
  true  | true  => :done
  true  | false => :credited
}

pub fn path(edition: Edition, work: [Work]) -> List<Step> {
  claim is_path(result, edition, work)

  oldest_first = work.sorted_by(finished => (finished.edition, finished.done_at))
  lesson_statuses = statuses(edition, work)
  List.filled_by(
    edition.lessons.size,
    i => step(edition.lessons[i], lesson_statuses[i], oldest_first),
  )
}

// Each skill goes to the first piece of work that taught it.
fn step(lesson: Lesson, status: Status, work: [Work]) -> Step {
  proved require every j in 0..work.size {
    every i in 0..j { is_no_later(work[i], work[j]) }
  }

  claim identical(result.lesson, lesson) and result.status == status
  claim is_explained(result, work)

  var sources = List<Source>(), missing: List<Skill> = lesson.skills
  for finished in work {
    supplied = missing.filter(skill => finished.skills.has(skill))
    if supplied.is_empty() { continue }
    sources.push(Source { lesson: finished.shown(), skills: supplied })
    missing = missing.filter(skill => not finished.skills.has(skill))
  }

  Step { lesson, status, sources, missing }
}
