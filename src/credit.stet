// How a learner's completed work earns credit for lessons.
import ../share/syllabus { Edition, Lesson, Skill }

// A lesson that a learner has checked off, as it was in the edition where they took it.
pub data Work { edition: Int, lesson_id: Text, title: Text, skills: List<Skill>, done_at: Moment }

// What a screen shows of a piece of work.
pub data FinishedLesson { edition: Int, title: Text, done_at: Moment }

pub fn Work.shown(self) -> FinishedLesson {
  FinishedLesson { edition: @edition, title: @title, done_at: @done_at }
}

pub type Status = done | credited | to_do

// A finished lesson, with the skills that it supplies to another.
pub data Source { lesson: FinishedLesson, skills: List<Skill> }

// A lesson on a learner's path. `missing` has the skills that none of their work covers.
pub data Step { lesson: Lesson, status: Status, sources: List<Source>, missing: List<Skill> }

pub spec fn has_learned(work: [Work], skill: Skill) -> Bool {
  any finished in work { finished.skills.has(skill) }
}

pub spec fn has_learned_all(work: [Work], lesson: Lesson) -> Bool {
  every skill in lesson.skills { has_learned(work, skill) }
}

pub fn covered_skills(work: [Work]) -> Set<Skill> {
  claim every skill: Skill { result.has(skill) == has_learned(work, skill) }

  Set.of(work.flat_map(finished => finished.skills))
}

pub fn is_covered(lesson: Lesson, covered: Set<Skill>) -> Bool {
  lesson.skills.all(skill => covered.has(skill))
}

// Gives the status of each of the edition's lessons, in order.
pub fn statuses(edition: Edition, work: [Work]) -> List<Status> {
  claim result.size == edition.lessons.size
  claim every i, lesson in edition.lessons {
    (result[i] is not :to_do) == has_learned_all(work, lesson)
  }

  // Nobody is excused from a lesson for nothing.
  claim if work.is_empty() {
    every status in result { status is :to_do }
  }

  covered = covered_skills(work)
  taken = Set.of(work.filter(it => it.edition == edition.number).map(it => it.lesson_id))
  edition.lessons.map(lesson => status_of(is_covered(lesson, covered), taken.has(lesson.id)))
}

table status_of(is_covered: Bool, is_checked_off: Bool) -> Status {
  false | _     => :to_do
  true  | true  => :done
  true  | false => :credited
}

pub fn path(edition: Edition, work: [Work]) -> List<Step> {
  claim result.size == edition.lessons.size
  claim every i, lesson in edition.lessons {
    result[i].lesson == lesson and (result[i].status is not :to_do) == has_learned_all(work, lesson)
  }

  oldest_first = work.sorted_by(finished => (finished.edition, finished.done_at))
  lesson_statuses = statuses(edition, work)
  List.filled_by(
    edition.lessons.size,
    i => step(edition.lessons[i], lesson_statuses[i], oldest_first),
  )
}

// Each skill goes to the first piece of work that taught it.
fn step(lesson: Lesson, status: Status, work: [Work]) -> Step {
  claim identical(result.lesson, lesson) and result.status == status

  // A source is a lesson that the learner really finished, and that taught what it's named for.
  claim every source in result.sources {
    any finished in work {
      source.lesson == finished.shown()
        and not source.skills.is_empty()
        and every skill in source.skills { finished.skills.has(skill) and lesson.skills.has(skill) }
    }
  }

  // No skill goes unexplained, and none that's been learned is called missing.
  claim every skill in lesson.skills {
    result.missing.has(skill) or any source in result.sources { source.skills.has(skill) }
  }

  claim every skill in result.missing { lesson.skills.has(skill) and not has_learned(work, skill) }

  var sources = List<Source>(), missing: List<Skill> = lesson.skills
  for finished in work {
    supplied = missing.filter(skill => finished.skills.has(skill))
    if supplied.is_empty() { continue }
    sources.push(Source { lesson: finished.shown(), skills: supplied })
    missing = missing.filter(skill => not finished.skills.has(skill))
  }

  Step { lesson, status, sources, missing }
}
