// Proves that a query's reply or refusal doesn't depend on what another author hasn't published.
// Nothing calls these functions.
//
// A proof can't tell that a walk finds the same rows in a table that has changed. So the two lists
// of courses, and the secrecy of learners' work, are left to the two worlds in access.tests.
import calls { CallError }
import error
import server/backend { Now, User }
import server/private_rows { Private }
import ./access
import ./cohort
import ./courses
import ./drafting
import ./learning
import ./publishing
import ./state { Draft, State }

// Every query that reads courses. Add a case for each new one.
pub type Query =
  | catalog(before: Text?)
  | journey
  | own_courses
  | own_course
  | workbench
  | history(through: Int?)
  | learners
  | preview
  | comparison(learner_id: Text)

type Reply =
  | catalog(learning.Catalog)
  | journey(learning.Journey)
  | own_courses(List<courses.OwnCourse>)
  | own_course(courses.OwnCourse)
  | workbench(drafting.Workbench)
  | history(publishing.History)
  | learners(List<cohort.EnrolledLearner>)
  | preview(cohort.Preview)
  | comparison(cohort.Comparison)
  | refused(CallError)
  | failed(error.Error)

fn reply_to(query: Query, user: User, db: State, now: Now, id: Text) -> Reply {
  match query {
    :catalog(before) => Reply.catalog(learning.catalog(user, db, before))
    :journey => :journey(learning.journey(user, db, id))
    :own_courses => :own_courses(courses.mine(user, db))
    :own_course => :own_course(courses.one(user, db, id))
    :workbench => :workbench(drafting.workbench(user, db, id))
    :history(through) => :history(publishing.history(user, db, id, through))
    :learners => :learners(cohort.members(user, db, id))
    :preview => :preview(cohort.preview(user, db, now, id))
    :comparison(learner_id) => :comparison(cohort.comparison(user, db, now, id, learner_id))
  } catch failure {
    match failure {
      CallError(refusal) => :refused(refusal)
      error.Error(cause) => :failed(cause)
    }
  }
}

pub fn a_draft_changes_no_reply(
  edit db: State,
  query: Query,
  user: User,
  now: Now,
  asked_id: Text,
  course_id: Text,
  draft: Private<Draft>?,
  author_size: Int,
) -> ProofOnly<Bool> fails nothing {
  claim result

  author_id = db.courses.get(course_id)?.author_id
  if author_id == user.id { return proof_only(true) }
  before = reply_to(query, user, db, now, asked_id)
  if draft is some(row) { db.drafts.put(course_id, row) } else { db.drafts.remove(course_id) }
  if author_id is some(id) { db.sizes.put(id, author_size) }  // A draft counts toward that too.
  after = reply_to(query, user, db, now, asked_id)
  proof_only(identical(before, after))
}

// Someone else's unpublished course gets the same refusal as an id that no course has.
pub fn an_unpublished_course_is_not_found(
  db: State,
  query: Query,
  user: User,
  now: Now,
  course_id: Text,
) -> ProofOnly<Bool> fails nothing {
  claim result

  if query is :catalog(_) | :own_courses { return proof_only(true) }
  is_theirs = db.courses.get(course_id)?.author_id == user.id
  if is_theirs or db.editions.count_under(course_id) > 0 { return proof_only(true) }
  reply = reply_to(query, user, db, now, course_id)
  proof_only(reply is :refused(refusal) and access.is_no_such_course(refusal))
}
