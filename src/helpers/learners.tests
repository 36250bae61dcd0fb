// What a learner does in a scene, by the calls that their page would make.
import calls { ExportCall }
import server/scenarios { TestClient }
import ../credit { Status }
import ../learning { Journey }
import ../standing { Progress }
import ./accounts { joined }
import ./authors { Author }

pub data Learner { client: TestClient, course_id: Text }

// Returns someone who has enrolled, and has checked off the lessons with these titles.
pub fn enrolled(name: Str, author: Author, titles: List<Text>) -> Learner {
  learner = Learner { client: joined(name), course_id: author.course_id }
  learner.client.send(Server.learning.enroll(author.course_id))
  for title in titles { learner.check_off(title) }
  learner
}

pub fn Learner.journey(self) -> Journey { @client.send(Server.learning.journey(@course_id)) }

pub fn Learner.progress(self) -> Progress { @journey().course.progress }

pub fn Learner.statuses(self) -> List<Status> { @journey().steps.map(step => step.status) }

// Makes the call that their screen would, as it is now.
pub fn Learner.tick(self, title: Str, is_done: Bool, agrees: Bool = false) -> ExportCall<()> {
  shown = @journey()
  step =
    shown.steps.first_where(it => it.lesson.title == title) else panic("it isn't on their path")
  Server.learning.set_done(step.lesson.id, @course_id, shown.course.edition, is_done, agrees)
}

pub fn Learner.check_off(self, title: Str) { @client.send(@tick(title, true)) }

pub fn Learner.uncheck(self, title: Str) { @client.send(@tick(title, false)) }

pub fn minutes_left(learners: [Learner]) -> List<Int> {
  learners.map(learner => learner.progress().minutes_left)
}
