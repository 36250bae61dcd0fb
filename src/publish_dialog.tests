// What an author is told before an edition finishes people.
import test_tabs { css }
import server/scenarios
import ./drafting
import ./helpers/authors { publish_draft }
import ./helpers/learners { Learner, enrolled }
import ./helpers/sample_courses { emergencies }
import ./helpers/screens { open_publish_dialog, warning_in }
import ./learning
import ./main { play }

with scenarios

const finality = "Those finishes are final, even if a later edition brings a skill back. People who have left the course can finish this way too."

test "Publish names the dropped skills and counts who'd finish, but not who has left"
    with test_tabs {
  play(() => {
    ann = emergencies()
    var finishers: List<Learner> = [enrolled("bo", ann, ["CPR"])]
    _ = enrolled("cy", ann, [])
    if each(true, false) {
      finishers.push(enrolled("di", ann, ["CPR"]))
      finishers[1].client.send(Server.learning.leave(ann.course_id))
    }

    ann.remove("Burns")
    tab = open_publish_dialog(ann)
    expect warning_in(tab)
      == ["This edition drops 1 skill:", "Burns", "1 enrolled learner would finish.", finality]
    tab.click("Publish")
    for learner in finishers { expect learner.progress().finish?.edition == 2 }
  })
}

test "Publish gives no warning if the lessons have only been moved" with test_tabs {
  play(() => {
    ann = emergencies()
    _ = enrolled("bo", ann, ["CPR"])
    ann.client.send(Server.drafting.move_lesson(ann.course_id, ann.lesson("CPR").id, none))
    tab = open_publish_dialog(ann)
    expect tab.is_visible("Publish edition 2?") and warning_in(tab).is_empty()
  })
}

table Topic | skills: Str {
  cpr       | "CPR"
  burns     | "Burns"
  both      | "Burns,CPR"
  aed       | "AED"
}

type Topics = List<Topic> where 1 <= it.size <= 3

data Person { did_cpr: Bool, did_burns: Bool, has_left: Bool }

type Class = List<Person> where it.size <= 3

fn has_finished(learner: Learner) -> Bool { learner.progress().finish is not none }

test "whatever the draft and the class, nobody is finished without a true warning" (
  topics: Topics,
  class: Class,
) with test_tabs {
  set_time_limit(5m)
  play(() => {
    ann = emergencies()
    var studying = List<(Learner, Bool)>()
    for i, person in class {
      learner = enrolled("learner{i}", ann, [])
      if person.did_cpr { learner.check_off("CPR") }
      if person.did_burns { learner.check_off("Burns") }
      if person.has_left { learner.client.send(Server.learning.leave(ann.course_id)) }
      if not has_finished(learner) { studying.push((learner, person.has_left)) }
    }

    for title in ann.titles() { ann.remove(title) }
    for topic in topics { ann.add(topic.name, 10, topic.skills) }
    tab = open_publish_dialog(ann)
    warning = warning_in(tab)
    tab.click("Publish")

    dropped = ["CPR", "Burns"].filter(skill => not topics.any(it => it.skills.contains(skill)))
    finishers = studying.filter(((learner, _)) => has_finished(learner))
    if dropped.is_empty() {
      expect warning.is_empty() and finishers.is_empty()
    } else {
      count = finishers.count(((_, has_left)) => not has_left)
      expect warning.join("|")
        == [
          "This edition drops {dropped.size.with_noun("skill", "skills")}:",
          dropped.join("|"),
          "{count.with_noun("enrolled learner", "enrolled learners")} would finish.",
          finality,
        ].join("|")
    }
  })
}

test "Publish names the first ten dropped skills, and counts the rest" with test_tabs {
  play(() => {
    ann = emergencies()
    (count, rest) = each((10, ""), (11, "and 1 more"), (30, "and 20 more"))
    skills = List.filled_by(count, i => "Knot {count - i}")
    ann.add("Knots", 10, skills.join(","))
    publish_draft(ann)
    ann.remove("Knots")
    tab = open_publish_dialog(ann)
    expect tab.texts(css("dialog .skill")) == skills[..10]
    expect tab.texts(css("dialog .more")).join("") == rest
    expect tab.is_visible("0 enrolled learners would finish.")
  })
}
