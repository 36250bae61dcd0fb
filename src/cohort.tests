import calls { Seen }
import tasks
import server/scenarios { kill, start }
import ./helpers/authors { publish_draft }
import ./helpers/learners { enrolled }
import ./helpers/sample_courses { barista_basics, barista_lessons, reorganize }
import ./learning
import ./main { play }

with scenarios

test "each learner gets what the preview showed" {
  play(() => {
    ann = barista_basics()
    learners = [
      enrolled("bo", ann, ["Pulling espresso", "Latte art"]),
      enrolled("cy", ann, barista_lessons),
    ]
    reorganize(ann)
    forecasts = ann.preview().forecasts.sorted_by(forecast => forecast.name)
    paths = forecasts.map(it => ann.client.send(Server.cohort.comparison(ann.course_id, it.id)))
    for i, learner in learners {
      expect learner.progress() == forecasts[i].current
      expect learner.journey().steps == paths[i].current.steps
    }

    publish_draft(ann)
    for i, learner in learners {
      expect learner.progress() == forecasts[i].drafted
      expect learner.journey().steps == paths[i].drafted?.steps
    }
  })
}

test "someone who finishes after the preview was opened stays finished, through a restart too" {
  play(() => {
    ann = barista_basics()
    bo = enrolled("bo", ann, barista_lessons[..3])
    reorganize(ann)
    opened = ann.preview()
    expect opened.forecasts[0].drafted.finish is none
    bo.check_off("The till")
    ann.client.send(Server.publishing.publish(Seen.of(opened.outline), ""))
    kill()
    start([])
    expect bo.journey().course.edition == 2
    expect bo.progress().finish?.edition == 1 and bo.progress().minutes_left == 0
  })
}

test "when last ticks race with publishing, everyone whose tick was accepted has finished" {
  set_time_limit(120s)
  play(() => {
    ann = barista_basics()
    learners = ["bo", "cy", "di"].map(name => enrolled(name, ann, barista_lessons[..3]))
    reorganize(ann)
    var racers = learners.map(it => (copy it.client, it.tick("The till", true)))
    racers.insert(1, (copy ann.client, Server.publishing.publish(Seen.of(ann.outline()), "")))
    replies = simulate(
      only: [],
      () => tasks.map_index(racers.size, i => racers[i].0.post_call(racers[i].1)),
    )
    var statuses = replies.map(reply => reply.status())
    expect statuses.remove(1) == 200
    for i, learner in learners {
      expect statuses[i] == if learner.progress().finish is none { 400 } else { 200 }
    }
  })
}

test "a crash or a failing disk while publishing costs nobody their credit or their standing" {
  set_time_limit(120s)
  play(() => {
    ann = barista_basics()
    (bo, cy) = (enrolled("bo", ann, barista_lessons), enrolled("cy", ann, ["Pulling espresso"]))
    reorganize(ann)
    call = Server.publishing.publish(Seen.of(ann.outline()), "")
    same_call = ann.client.with_header("idempotency-key", "k1")
    _ = simulate(() => same_call.post_call(call))
    same_call.send(call)
    expect bo.journey().course.edition == 2 and bo.progress().finish?.edition == 1
    expect cy.statuses() == [:credited, :credited, :to_do, :to_do]
  })
}

test "an empty draft isn't previewed as finishing everyone" {
  play(() => {
    ann = barista_basics()
    _ = enrolled("bo", ann, [])
    for title in barista_lessons { ann.remove(title) }
    expect ann.preview().forecasts.is_empty()
  })
}

test "an author no longer sees someone who has left" {
  play(() => {
    ann = barista_basics()
    bo = enrolled("bo", ann, ["The till"])
    bo_id = copy ann.client.send(Server.cohort.members(ann.course_id))[0].id
    bo.client.send(Server.learning.leave(ann.course_id))
    expect ann.client.send(Server.cohort.members(ann.course_id)).is_empty()
    expect ann.client.send(Server.cohort.comparison(ann.course_id, bo_id)) fails e
      and e.message == "That person isn't one of your learners."
  })
}
