// Promises that compare what people are shown before and after a change. Nothing calls these
// functions. Each calls the page's own queries, and is proved to return true.
import server/backend { User }
import ./access
import ./learning
import ./standing
import ./state { State }

// `State.rules` proves `keeps_past_of` for every change, so this covers publishing, checking and
// unchecking, leaving, and any mutation that's added later.
pub fn no_change_moves_a_finish(
  before: State,
  after: State,
  changed_by: Str,
  learner: User,
  course_id: Text,
) -> Bool {
  proved require before.is_valid() and after.is_valid() and after.keeps_past_of(before, changed_by)
  claim succeeds and result

  was = learning.journey(learner, before, course_id) catch _ { return true }
  reached = was.course.progress.finish else return true

  // A learner may undo a slip of their own, while the edition that they finished is current.
  if changed_by == learner.id and reached.edition == was.course.edition { return true }

  (editions, later_editions) = (before.editions_of(course_id), after.editions_of(course_id))
  work = access.work(before, learner, course_id, learner.id)
  later_work = access.work(after, learner, course_id, learner.id)
  prove standing.is_numbered(editions) and standing.is_numbered(later_editions)
  prove 1 <= reached.edition <= editions.size
  prove after.editions.row((course_id, editions.size)) is not none
  prove editions.size <= later_editions.size
  prove standing.is_same_work_through(reached.edition, work, later_work)

  later = learning.journey(learner, after, course_id).course.progress.finish
  proof standing.a_finish_is_final(reached, editions, work, later, later_editions, later_work)
  later == reached
}
