import calls { Edit, Seen }
import json
import server/access_test { Customer }
import server/scenarios { Reply, TestClient, anonymous }
import server/two_worlds
import ../share/syllabus { CourseDetails }
import ./cohort
import ./courses
import ./drafting { Outline, Split }
import ./helpers/accounts { invited, joined, signed_in }
import ./helpers/authors { Author, details_of, publish_draft }
import ./helpers/learners { Learner, enrolled }
import ./helpers/sample_courses { barista_basics, barista_lessons }
import ./learning
import ./main { play }
import ./people
import ./publishing

// This fails if a user can see or change what's another's, or use what's only for staff. It finds
// each export by itself. What the app is meant to share is listed here.
test "each route keeps users apart" with scenarios {
  set_time_limit(5m)
  access_test.run(play, set_up_users, [
    :shared("/_calls/account/join"),
    :shared("/_calls/reset/*"),
    // A published course is open to everyone.
    :shared("/_calls/learning/*"),
  ])
}

// The test above lets a `:shared` route send anything. This one plays a scene twice, changing only
// a secret, and fails if any route then sends an outsider something different.
test "only staff can tell what a member's email address is" with scenarios {
  set_time_limit(5m)
  two_worlds.run(play, worlds => {
    (admin, (bo, _)) = (signed_in("admin"), invited("bo"))
    _ = worlds.secretly_either(
      owner: admin,
      outsiders: [bo, anonymous()],
      () => admin.post_call(Server.people.invite("Ann", "ann@example.com", :member)),
      () => admin.post_call(Server.people.invite("Ann", "amy@example.com", :member)),
    )
  })
}

test "a learner or an admin can't tell that there's a draft, or a change to a skill"
    with scenarios {
  set_time_limit(5m)
  two_worlds.run(play, worlds => {
    ann = barista_basics()
    outsiders = [enrolled("bo", ann, ["Latte art"]).client, signed_in("admin"), anonymous()]
    adding = Server.drafting.add_lesson(ann.course_id, details_of("Plant milks", 20, "Oat milk"))
    _ = worlds.secretly(owner: ann.client, outsiders: outsiders, () => {
      ann.rename("Pouring", "Free pouring")
      ann.client.post_call(adding)
    })

    for outsider in outsiders { _ = try_as_author(outsider, ann, ann.course_id) }
  })
}

test "a classmate, another author or an admin can't tell what a learner has done" with scenarios {
  set_time_limit(5m)
  two_worlds.run(play, worlds => {
    (ann, amy) = (barista_basics(), barista_basics(name: "amy"))
    (bo, cy) = (enrolled("bo", ann, []), enrolled("cy", ann, []))
    bo.client.send(Server.learning.enroll(amy.course_id))
    _ = amy.client.send(Server.cohort.members(amy.course_id))  // This gives outsiders Bo's id.
    tick = bo.tick("Latte art", true)
    outsiders = [cy.client, amy.client, signed_in("admin")]
    _ = worlds.secretly(owner: bo.client, outsiders: outsiders, () => bo.client.post_call(tick))
  })
}

test "nobody but its author can tell that there's an unpublished course" with scenarios {
  set_time_limit(5m)
  two_worlds.run(play, worlds => {
    ann = barista_basics()
    outsiders = [enrolled("bo", ann, []).client, signed_in("admin")]
    created = worlds.secretly(owner: ann.client, outsiders: outsiders, () => {
      reply =
        ann.client.post_call(Server.courses.create(CourseDetails { title: "Cocoa", summary: "" }))
      Author { ..ann, course_id: id_in(reply) }.add("Roasting", 20, "Roasting")
      reply
    })

    // Their calls name the secret course, and take their other arguments from the published one.
    secret_id = id_in(created)
    for outsider in outsiders {
      _ = try_as_author(outsider, ann, secret_id)
      _ = outsider.post_call(Server.learning.journey(secret_id))
      _ = outsider.post_call(Server.learning.enroll(secret_id))
      _ = outsider.post_call(Server.learning.set_done("", secret_id, 0, true))
      _ = outsider.post_call(Server.learning.leave(secret_id))
    }
  })
}

fn id_in(reply: Reply) -> Text { json.decode<Text>(reply.body) }

test "an author can't tell someone who has left from someone who never enrolled" with scenarios {
  set_time_limit(5m)
  two_worlds.run(play, worlds => {
    ann = barista_basics()
    _ = enrolled("cy", ann, ["The till"])
    (client, bo_id) = invited("bo")
    bo = Learner { client, course_id: ann.course_id }
    _ = worlds.secretly(owner: bo.client, outsiders: [ann.client], () => {
      bo.client.send(Server.learning.enroll(bo.course_id))
      for title in barista_lessons { bo.check_off(title) }
      bo.client.post_call(Server.learning.leave(bo.course_id))
    })

    // She tries with a draft, so that there are forecasts, both before and after a new edition.
    ann.remove("The till")
    _ = ann.client.post_call(Server.cohort.preview(ann.course_id))
    _ = ann.client.post_call(Server.cohort.comparison(ann.course_id, bo_id))
    publish_draft(ann)
    whole = Seen.of(ann.lesson("Pulling espresso"))
    ann.client.send(Server.drafting.split_lesson(ann.course_id, whole, halves))
    pair = Seen.of((ann.lesson("First half"), ann.lesson("Second half")))
    ann.client.send(Server.drafting.merge_lessons(ann.course_id, pair, "Espresso"))
    ann.remove("Latte art")
    ann.split_skill("Steaming", ["Stretching", "Rolling"])
    ann.combine(["Stretching", "Rolling"], "Frothing")
    ann.rename("Frothing", "Foaming")
    _ = ann.bring_back("The till", 1)
  })
}

test "a learner or an admin is refused everything that's for the course's author" with scenarios {
  play(() => {
    ann = barista_basics()
    ann.remove("The till")
    for stranger in [enrolled("bo", ann, []).client, signed_in("admin")] {
      for reply in try_as_author(stranger, ann, ann.course_id) {
        expect reply.contains(no_such_course)
      }
    }
  })
}

const halves = Split {
  first_title: "First half",
  second_title: "Second half",
  skills: ["Tamping"],
  minutes: 5,
}

fn try_as_author(caller: TestClient, author: Author, id: Text) -> List<Reply> {
  outline = Outline { ..author.outline(), course_id: id }
  (first, second) = (outline.lessons[0], outline.lessons[1])
  details = author.client.send(Server.courses.one(author.course_id)).details
  learner_id = copy author.client.send(Server.cohort.members(author.course_id))[0].id
  [
    caller.post_call(Server.courses.one(id)),
    caller.post_call(Server.courses.update(id, Edit.of(details, details))),
    caller.post_call(Server.courses.delete(Seen.of(outline))),
    caller.post_call(Server.drafting.workbench(id)),
    caller.post_call(Server.drafting.add_lesson(id, details_of("Tea", 5, "Steeping"))),
    caller.post_call(Server.drafting.bring_back_lesson(id, 1, first.id)),
    caller.post_call(Server.drafting.update_lesson(id, first.id, Edit.of(first, second))),
    caller.post_call(Server.drafting.remove_lesson(id, Seen.of(first))),
    caller.post_call(Server.drafting.move_lesson(id, first.id, none)),
    caller.post_call(Server.drafting.split_lesson(id, Seen.of(first), halves)),
    caller.post_call(Server.drafting.merge_lessons(id, Seen.of((first, second)), "Both")),
    caller.post_call(Server.drafting.rename_skill(id, "Steaming", "Frothing")),
    caller.post_call(Server.drafting.split_skill(id, "Steaming", ["Stretching", "Rolling"])),
    caller.post_call(Server.drafting.combine_skills(id, ["Grinding", "Dosing"], "Dialing in")),
    caller.post_call(Server.drafting.discard(Seen.of(outline))),
    caller.post_call(Server.publishing.publish(Seen.of(outline), "")),
    caller.post_call(Server.publishing.history(id, none)),
    caller.post_call(Server.cohort.members(id)),
    caller.post_call(Server.cohort.preview(id)),
    caller.post_call(Server.cohort.comparison(id, learner_id)),
  ]
}

// What staff may use comes after `except`, so that a route that's added later is refused too.
const only_for_admins = """
  /_calls/people/* except /_calls/people/list /_calls/people/invite /_calls/people/withdraw
  /_calls/people/set_disabled
  """

// The access test calls this for each of two users, on one server.
fn set_up_users(name: Str) -> Customer {
  (user, signed_out, admin) = (joined(name), joined("old-{name}"), signed_in("admin"))
  expect signed_out.post("/_calls/sign_out", "").status() == 204
  ((clerk, _), (leaver, leaver_id)) =
    (invited("clerk-{name}", :staff), invited("left-{name}", :staff))
  write_and_take_course(user, name)
  Customer {
    people: [user],
    staff: [copy admin, copy clerk],  // They may see every user's account.
    staff_only: ["/_calls/people/*"],
    refused: [(signed_out, "/_calls/account/my_name"), (clerk, only_for_admins)],
    leavers: [(leaver, admin.new_call(Server.people.set_disabled(leaver_id, true)))],
  }
}

// This sends the calls that the access test can't make up by itself.
fn write_and_take_course(client: TestClient, name: Str) {
  course_id = client.send(Server.courses.create(CourseDetails { title: name, summary: "" }))
  author = Author { client, course_id }
  for title in [name, "Spare"] { author.add(title, 30, "Grinding,Tamping") }
  publish_draft(author)
  client.send(Server.learning.enroll(course_id))
  Learner { client, course_id }.check_off(name)

  spare = author.lesson("Spare")
  client.send(Server.drafting.move_lesson(course_id, spare.id, author.lesson(name).id))
  _ = client.send(Server.drafting.update_lesson(course_id, spare.id, Edit.of(spare, spare)))
  client.send(Server.drafting.split_lesson(course_id, Seen.of(spare), halves))
  pair = Seen.of((author.lesson("First half"), author.lesson("Second half")))
  client.send(Server.drafting.merge_lessons(course_id, pair, "Spare"))
  author.remove("Spare")
  author.split_skill("Grinding", ["Weighing", "Milling"])
  author.combine(["Weighing", "Milling"], "Dosing")
  author.rename("Dosing", "Dialing in")
  _ = author.bring_back("Spare", 1)
}
