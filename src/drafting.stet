// An author's work on a course's next edition. Learners see none of it until it's published.
//
// Each kind of edit has a file in drafting/. Those are parts of this module, so their calls are all
// at drafting/NAME, and each ends with `save`.
part drafting/lessons, drafting/bringing_back, drafting/changing_skills, proofs/drafting

import calls { Edit, Seen }
import server/backend { Tx, User }
import server/private_rows { Private }
import ../share/syllabus {
  ChangedSkills, Edition, Lesson, Minutes, Notes, Parts, Skill, SkillChange, Skills, Summary, Title,
  max_changes, max_lessons, quoted, skills_of, still_teaches,
}
import ./access
import ./coverage { comes_from }
import ./naming { Names }
import ./quota
import ./standing { only_skills_differ }
import ./state { Draft, State }

// The lessons and the changes to skills that would become edition `number`.
pub data Outline {
  course_id: Text,
  number: Int,
  lessons: List<Lesson>,
  changes: List<SkillChange> = [],
}

// Both the preview and publishing use this, so they can't disagree.
pub fn Outline.as_edition(self, note: Summary, published_at: Moment) -> Edition {
  Edition {
    number: @number,
    lessons: Frozen.of(@lessons),
    note,
    published_at,
    changes: Frozen.of(@changes),
  }
}

// `published_skills` are those that learners may have covered, by the names that the draft has.
pub data Workbench {
  outline: Outline,
  current_lessons: List<Lesson>,
  published_skills: List<Skill>,
}

pub fn outline_of(db: State, user: User, course_id: Str) -> Outline {
  Draft { lessons, changes } = access.draft(db, user, course_id)
  Outline { course_id, number: db.current_number(course_id) + 1, lessons, changes }
}

export query workbench(user: User, db: State, course_id: Text) -> Workbench {
  outline = outline_of(db, user, course_id)
  published_skills = Names(db.editions_of(course_id), outline.changes).published_skills()
  Workbench { outline, current_lessons: db.current_lessons(course_id), published_skills }
}

export mutation discard(user: User, edit db: State, seen: Seen<Outline>) {
  course_id = seen.value.course_id
  seen.check_unchanged(outline_of(db, user, course_id))
  db.drafts.remove(course_id)
}

fn save(edit db: State, user: User, course_id: Str, take draft: Draft) {
  claim if succeeds {
    identical(db.drafted_lessons(course_id), old draft.lessons)
      and identical(db.drafted_changes(course_id), old draft.changes)
  }

  claim if succeeds {
    quota.has_room(
      old db,
      user,
      quota.size_of_draft(old draft) - quota.size_of_draft(access.draft(old db, user, course_id)),
    )
  }

  if draft.lessons.size > max_lessons {
    fail calls.invalid("An edition can have up to {max_lessons} lessons.")
  }

  if draft.changes.size > max_changes {
    fail calls.invalid("An edition can have up to {max_changes} changes to skills.")
  }

  growth = quota.size_of_draft(draft) - quota.size_of_draft(access.draft(db, user, course_id))
  if quota.size_refusal(db, user, growth) is some(reason) { fail calls.invalid(reason) }
  db.drafts.put(course_id, Private(user.id, draft))
}
