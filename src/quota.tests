import calls { Seen }
import tasks
import test_tabs
import server/scenarios { TestClient, kill, start }
import ../share/syllabus { CourseDetails, Lesson }
import ./courses
import ./drafting { LessonDetails }
import ./helpers/accounts { joined }
import ./helpers/authors { Author, details_of, publish_draft }
import ./helpers/learners { enrolled }
import ./helpers/sample_courses { emergencies }
import ./helpers/screens { open_studio }
import ./main { play }
import ./publishing

with scenarios

fn over_size(limit: Str, used: Str, needed: Str) -> Text {
  "Your courses can have a total size of {limit}. You've used {used}, and this needs {needed} more."
}

const new_course = CourseDetails { title: "Water safety", summary: "" }

fn another_course(client: TestClient) -> Author {
  Author { client, course_id: client.send(Server.courses.create(new_course)) }
}

fn set_notes(author: Author, title: Str, notes: Str) {
  author.update(Lesson { ..author.lesson(title), notes })
}

test "an account can be filled to its size limit, in characters, and no further" with test_tabs {
  play(() => {
    start(["MAX_ACCOUNT_SIZE=1600"])
    ann = emergencies()
    (letter, restarts) = each(("x", false), ("é", true), ("🎓", false))
    if restarts { start([]) }
    expect ann.add("AED", 20, "AED") fails e and e.message == over_size("1,600", "1,432", "206")
    expect set_notes(ann, "CPR", letter.repeat(169)) fails e
      and e.message == over_size("1,600", "1,432", "169")
    set_notes(ann, "CPR", letter.repeat(168))

    for _ in 0..2 {
      refusal = over_size("1,600", "1,600", "1,184")
      tab = open_studio(ann, :preview)
      expect tab.is_visible("This draft can't be published. {refusal}")
      expect tab.is_disabled("Publish…")
      expect publish_draft(ann) fails e and e.message == refusal
      tab.close()
      kill()
      start([])
    }
  })
}

test "an account can have only so many courses, even if it starts two at once" {
  play(() => {
    start(["MAX_COURSES=2"])
    ann = emergencies().client
    second = another_course(ann)
    expect another_course(ann) fails e
      and e.message == "An account can have up to 2 courses, and you have 2."
    _ = another_course(joined("bo"))

    ann.send(Server.courses.delete(Seen.of(second.outline())))
    replies = simulate(
      only: [],
      () => tasks.map_index(2, _ => ann.post_call(Server.courses.create(new_course))),
    )
    expect replies.map(reply => reply.status()).sorted() == [200, 400]
    expect ann.send(Server.courses.mine()).size == 2
  })
}

test "lessons and an edition that come at once don't take an account past its size limit" {
  play(() => {
    start(["MAX_ACCOUNT_SIZE=2650"])
    ann = emergencies()
    ann.remove("Burns")
    other = another_course(ann.client)

    // There's room for 1,428. The edition needs 806, and each lesson 706.
    aed = LessonDetails { ..details_of("AED", 20, "AED"), notes: "x".repeat(500) }
    adding = Server.drafting.add_lesson(other.course_id, aed)
    racers = [copy adding, Server.publishing.publish(Seen.of(ann.outline()), ""), copy adding]
    _ = simulate(only: [], () => tasks.map_index(3, i => ann.client.post_call(racers[i])))
    expect (ann.outline().number, other.titles().size) is (3, 0) | (2, 2)
  })
}

test "a failing disk or a crash leaves an account with just the room that it should have" {
  set_time_limit(120s)
  play(() => {
    start(["MAX_ACCOUNT_SIZE=1700"])
    ann = emergencies()
    adding = Server.drafting.add_lesson(ann.course_id, details_of("AED", 20, "AED"))
    same_call = ann.client.with_header("idempotency-key", "k1")
    _ = simulate(() => same_call.post_call(adding))
    same_call.send(adding)
    expect ann.add("AED", 20, "AED") fails e and e.message == over_size("1,700", "1,638", "206")
  })
}

test "unless they're set, the limits are 100 courses and a size of 10,000,000" {
  expect limits_from_settings() == Limits { courses: 100, size: 10_000_000 }
}

test "an account that's over its limits keeps everything, and its learners carry on" {
  play(() => {
    ann = emergencies()
    bo = enrolled("bo", ann, ["CPR", "Burns"])
    finish = bo.progress().finish
    start(["MAX_ACCOUNT_SIZE=1000", "MAX_COURSES=0"])
    expect finish is not none and bo.progress().finish == finish
    expect enrolled("cy", ann, ["CPR", "Burns"]).progress().finish?.edition == 1

    ann.update(Lesson { ..ann.lesson("CPR"), minutes: 60 })
    ann.remove("Burns")
    expect ann.add("AED", 20, "AED") fails e and e.message == over_size("1,000", "1,222", "206")
    ann.discard()
    expect ann.titles() == ["CPR", "Burns"]
    expect ann.add("AED", 20, "AED") fails e and e.message == over_size("1,000", "1,432", "206")
  })
}
