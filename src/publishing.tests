import server/scenarios { kill, start }
import ./courses
import ./helpers/authors { publish_draft, start_course }
import ./helpers/sample_courses { barista_basics, reorganize }
import ./main { play }

with scenarios

test "the next draft starts from what was published" {
  play(() => {
    ann = barista_basics()
    expect ann.outline().number == 2 and ann.titles().size == 4
    reorganize(ann)
    ann.client.send(Server.drafting.discard(Seen.of(ann.outline())))
    expect ann.titles() == ["Pulling espresso", "Steaming milk", "Latte art", "The till"]
  })
}

test "a draft that's empty or unchanged isn't published" {
  play(() => {
    expect publish_draft(start_course("bo")) fails e
      and e.message == "The draft has no lessons yet."
    expect publish_draft(barista_basics()) fails e
      and e.message == "The draft is the same as the current edition."
  })
}

test "a draft that has changed since the preview isn't published" {
  play(() => {
    ann = barista_basics()
    ann.remove("The till")
    previewed = ann.outline()
    ann.remove("Latte art")
    expect ann.client.send(Server.publishing.publish(Seen.of(previewed), "")) fails e
      and e.message.starts_with("The draft has changed since you previewed it.")
  })
}

test "an edition is published once, even if that's sent again after a restart" {
  play(() => {
    ann = barista_basics()
    ann.remove("The till")
    call = Server.publishing.publish(Seen.of(ann.outline()), "")
    same_call = ann.client.with_header("idempotency-key", "k1")
    same_call.send(call)
    kill()
    start([])
    same_call.send(call)
    expect ann.client.send(call) fails e and e.code == "changed_elsewhere"
    expect ann.outline().number == 3
  })
}

test "a published course can't be deleted" {
  play(() => {
    ann = barista_basics()
    expect ann.client.send(Server.courses.delete(Seen.of(ann.outline()))) fails e
      and e.message == "This course has been published, so it can't be deleted."
  })
}
