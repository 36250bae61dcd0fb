// Making a draft the course's current edition.
import calls { Seen }
import server/backend { Now, User }
import ../share/syllabus { Edition, Lesson, SkillChange, Summary, is_unchanged }
import ./access
import ./credit { Work }
import ./drafting { Outline }
import ./quota
import ./standing { has_finished }
import ./state { State }

// What the page is sent of an Edition. That's a saved row, which Stet won't send as it is, so that
// a field that's added to it later can't leak.
pub data PublishedEdition {
  key number: Int,
  lessons: List<Lesson>,
  note: Text,
  published_at: Moment,
  changes: List<SkillChange>,
}

fn published(edition: Edition) -> PublishedEdition {
  Edition { number, lessons, note, published_at, changes } = edition
  PublishedEdition { number, lessons, note, published_at, changes }
}

// `editions` has the oldest first, and `previous` is the one before those.
pub data History { editions: List<PublishedEdition>, previous: PublishedEdition? }

const editions_per_page = 5

// Gives the last few editions, or those that end with number `through`.
export query history(user: User, db: State, course_id: Text, through: Int?) -> History {
  _ = access.own_course(db, user, course_id)
  last = through else db.current_number(course_id)
  editions = db.editions_of(course_id).filter(edition => edition.number <= last)
  start = max(editions.size - editions_per_page, 0)
  History {
    editions: editions[start..].map(published),
    previous: editions[..start].last().map(published),
  }
}

// Returns why the outline has nothing to publish, or none if it has.
pub fn obstacle(db: State, outline: Outline) -> Text? {
  if outline.lessons.is_empty() { return "The draft has no lessons yet." }
  if is_unchanged(outline.lessons, outline.changes, db.current_lessons(outline.course_id)) {
    return "The draft is the same as the current edition."
  }

  none
}

pub fn size_refusal(db: State, user: User, outline: Outline) -> Text? {
  quota.size_refusal(db, user, quota.edition_size(outline.lessons))
}

// `seen` has only the draft, so learners can carry on while the author thinks it over.
export mutation publish(user: User, edit db: State, now: Now, seen: Seen<Outline>, note: Summary) {
  spec shown = seen.value

  // Nothing that a learner does is among the reasons to refuse.
  claim succeeds
    == (old db.courses.row(shown.course_id)?.author_id == user.id
      and shown.number == old db.current_number(shown.course_id) + 1
      and shown.lessons == old db.drafted_lessons(shown.course_id)
      and shown.changes == old db.drafted_changes(shown.course_id)
      and not shown.lessons.is_empty()
      and (shown.lessons != old db.current_lessons(shown.course_id) or not shown.changes.is_empty())
      and quota.has_room(old db, user, quota.edition_size(shown.lessons)))

  // Nobody's work is touched, and whatever work had finished the course still has.
  claim identical(db, State { ..old db, editions: db.editions, drafts: db.drafts })
  claim db.editions.differs_only_at(old db.editions, (shown.course_id, shown.number))
  claim every work: List<Work> {
    if (old db).is_valid()
        and db.is_valid()
        and has_finished(old db.editions_of(shown.course_id), work) {
      has_finished(db.editions_of(shown.course_id), work)
    }
  }

  claim if succeeds {
    db.editions.count_in(:under(shown.course_id)) == shown.number
      and db.editions.row((shown.course_id, shown.number)) == Edition {
        number: shown.number,
        lessons: Frozen.of(shown.lessons),
        note,
        published_at: now,
        changes: Frozen.of(shown.changes),
      }
  }

  outline = drafting.outline_of(db, user, seen.value.course_id)
  seen.check_unchanged(
    outline,
    message: "The draft has changed since you previewed it. Please look at it again.",
  )
  if obstacle(db, outline) is some(reason) { fail calls.invalid(reason) }
  if size_refusal(db, user, outline) is some(reason) { fail calls.invalid(reason) }

  course_id = outline.course_id
  db.editions.insert((course_id, outline.number), outline.as_edition(note, now))
  db.drafts.remove(course_id)
  prove every work: List<Work> {
    if (old db).is_valid() and db.is_valid() and has_finished(old db.editions_of(course_id), work) {
      has_finished(db.editions_of(course_id), work)
    }
  } by {
    standing.later_editions_keep_a_finish(
      old db.editions_of(course_id),
      db.editions_of(course_id),
      work,
    )
  }
}
