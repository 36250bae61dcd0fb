import server/scenarios { kill, start }
import ./courses
import ./drafting { Author, start_course }
import ./main { play }

with scenarios

pub fn publish_draft(author: Author, note: Str = "") {
  author.client.send(Server.publishing.publish(Seen.of(author.outline()), note))
}

// The first edition takes 2 h 10 min.
pub fn running_course(name: Str = "ann") -> Author {
  author = start_course(name)
  author.add("Pulling espresso", 60, "Grinding,Dosing,Tamping")
  author.add("Steaming milk", 25, "Steaming")
  author.add("Latte art", 30, "Pouring")
  author.add("The till", 15, "Cashing up")
  publish_draft(author)
  author
}

// The first edition takes 2 h, and its lessons' sizes are 206 and 210.
pub fn first_aid() -> Author {
  author = start_course("ann", title: "First aid")
  author.add("CPR", 90, "CPR")
  author.add("Burns", 30, "Burns")
  publish_draft(author)
  author
}

// This splits one lesson, merges two, drops one and adds one. The draft takes 2 h 15 min.
pub fn reorganize(author: Author) {
  for title in author.titles() { author.remove(title) }
  author.add("Dialing in", 35, "Grinding,Dosing")
  author.add("The perfect shot", 30, "Tamping")
  author.add("Milk drinks", 50, "Steaming,Pouring")
  author.add("Plant milks", 20, "Oat milk")
}

test "the next draft starts from what was published" {
  play(() => {
    ann = running_course()
    expect ann.outline().number == 2 and ann.titles().size == 4
    reorganize(ann)
    ann.client.send(Server.drafting.discard(Seen.of(ann.outline())))
    expect ann.titles() == ["Pulling espresso", "Steaming milk", "Latte art", "The till"]
  })
}

test "a draft that's empty or unchanged isn't published" {
  play(() => {
    expect publish_draft(start_course("bo")) fails e
      and e.message == "The draft has no lessons yet."
    expect publish_draft(running_course()) fails e
      and e.message == "The draft is the same as the current edition."
  })
}

test "a draft that has changed since the preview isn't published" {
  play(() => {
    ann = running_course()
    ann.remove("The till")
    previewed = ann.outline()
    ann.remove("Latte art")
    expect ann.client.send(Server.publishing.publish(Seen.of(previewed), "")) fails e
      and e.message.starts_with("The draft has changed since you previewed it.")
  })
}

test "an edition is published once, even if that's sent again after a restart" {
  play(() => {
    ann = running_course()
    ann.remove("The till")
    call = Server.publishing.publish(Seen.of(ann.outline()), "")
    same_call = ann.client.with_header("idempotency-key", "k1")
    same_call.send(call)
    kill()
    start([])
    same_call.send(call)
    expect ann.client.send(call) fails e and e.code == "changed_elsewhere"
    expect ann.outline().number == 3
  })
}

test "a published course can't be deleted" {
  play(() => {
    ann = running_course()
    expect ann.client.send(Server.courses.delete(Seen.of(ann.outline()))) fails e
      and e.message == "This course has been published, so it can't be deleted."
  })
}
