// What an author sees of her learners, under the current edition and under her draft.
import server/backend { Now, User }
import ../share/syllabus { Edition, Lesson }
import ./access
import ./account
import ./credit { Step, Work }
import ./drafting { Outline }
import ./publishing
import ./standing { Progress }
import ./state { State }

pub data Member { key id: Text, name: Text, progress: Progress, last_active: Moment? }

pub data Forecast { key id: Text, name: Text, current: Progress, drafted: Progress }

// If there's an `obstacle` to publishing, there are no forecasts.
pub data Preview {
  outline: Outline,
  current_lessons: List<Lesson>,
  obstacle: Text?,
  forecasts: List<Forecast>,
}

pub data EditionPath { edition: Int, progress: Progress, steps: List<Step> }

// `drafted` is none if there's nothing to publish.
pub data Comparison { current: EditionPath, drafted: EditionPath? }

export query members(user: User, db: State, course_id: Text) -> List<Member> {
  editions = db.editions_of(course_id)
  access.learner_ids(db, user, course_id).map(id => {
    work = access.work(db, user, course_id, id)
    Member {
      id,
      name: account.name_of(db, id),
      progress: standing.progress(editions, work),
      last_active: work.map(finished => finished.done_at).max(),
    }
  })
}

export query preview(user: User, db: State, now: Now, course_id: Text) -> Preview {
  outline = drafting.outline_of(db, user, course_id)
  obstacle = publishing.obstacle(db, outline)
  forecasts = if obstacle is none { forecasts_for(db, user, outline, now) } else { [] }
  Preview { outline, current_lessons: db.current_lessons(course_id), obstacle, forecasts }
}

export query comparison(
  user: User,
  db: State,
  now: Now,
  course_id: Text,
  learner_id: Text,
) -> Comparison {
  outline = drafting.outline_of(db, user, course_id)
  _ = access.published_course(db, course_id)
  work = access.work(db, user, course_id, learner_id)
  current = path_in_last(db.editions_of(course_id), work)
  if publishing.obstacle(db, outline) is not none { return Comparison { current, drafted: none } }
  Comparison { current, drafted: path_in_last(editions_if_published(db, outline, now), work) }
}

fn forecasts_for(db: State, user: User, outline: Outline, now: Moment) -> List<Forecast> {
  (before, after) = (db.editions_of(outline.course_id), editions_if_published(db, outline, now))
  access.learner_ids(db, user, outline.course_id).map(id => {
    work = access.work(db, user, outline.course_id, id)
    Forecast {
      id,
      name: account.name_of(db, id),
      current: standing.progress(before, work),
      drafted: standing.progress(after, work),
    }
  })
}

// A preview treats the draft as one more edition, so it's worked out just as the real thing is.
fn editions_if_published(db: State, outline: Outline, now: Moment) -> List<Edition> {
  drafted = Edition {
    number: outline.number,
    lessons: outline.lessons,
    note: "",
    published_at: now,
  }

  db.editions_of(outline.course_id) + [drafted]
}

fn path_in_last(editions: [Edition], work: [Work]) -> EditionPath {
  last = editions.last() else panic("the course has been published")
  EditionPath {
    edition: last.number,
    progress: standing.progress(editions, work),
    steps: credit.path(last, work),
  }
}
