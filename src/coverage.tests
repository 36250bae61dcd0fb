import ./credit { path }
import ./helpers/values { change, day, edition, finished, lesson }
import ./standing { Finish, finish }

// An edition with one lesson.
fn changed(number: Int, changes: [SkillChange], skills: Str) -> Edition {
  Edition { ..edition(number, [lesson("All", skills)]), changes: Frozen.of(copy changes) }
}

fn sources(editions: [Edition], work: [Work]) -> List<Text> {
  path(editions, work)[0].sources.map(source => {
    names = if source.former_names.is_empty() { "itself" } else { source.former_names.join(" ") }
    "{source.lesson.title}: {source.skills.join(" ")} as {names}"
  })
}

fn missing(editions: [Edition], work: [Work]) -> List<Skill> { path(editions, work)[0].missing }

test "a renamed skill is credited with the name that it had, unless it has that name again" {
  editions = [
    changed(1, [], "a z"),
    changed(2, [change("a", "b")], "b z"),
    changed(3, [change("b", "a")], "a z"),
  ]
  early = finished(lesson("Early", "a z"))
  expect sources(editions[..2], [early]) == ["Early: b as a", "Early: z as itself"]
  expect sources(editions, [early]) == ["Early: a z as itself"]
  expect sources(editions, [finished(lesson("Late", "b"), edition: 2)]) == ["Late: a as b"]
}

test "the whole covers each part, but one part doesn't cover another" {
  editions = [changed(1, [], "whole"), changed(2, [change("whole", "a b")], "a b")]
  expect sources(editions, [finished(lesson("Old", "whole"))]) == ["Old: a b as whole"]
  expect missing(editions, [finished(lesson("New", "a"), edition: 2)]) == ["b"]
}

test "a combined skill needs every part, even if it's split again" {
  editions = [
    changed(1, [], "a b"),
    changed(2, [change("a b", "both")], "both"),
    changed(3, [change("both", "c d")], "c d"),
  ]
  (first, second) = (finished(lesson("A", "a"), on_day: 13), finished(lesson("B", "b"), on_day: 12))
  expect sources(editions[..2], [first, second]) == ["B: both as b", "A: both as a"]
  expect sources(editions, [first, second]) == ["B: c d as b", "A: c d as a"]
  expect missing(editions[..2], [first]) == ["both"] and sources(editions[..2], [first]).is_empty()
  expect missing(editions, [first]) == ["c", "d"]

  expect sources(editions, [finished(lesson("AB", "a b"))]) == ["AB: c d as a b"]

  // Someone with only a part earns the rest from the lesson that they then take.
  again = finished(lesson("Again", "both"), edition: 2, on_day: 21)
  expect sources(editions[..2], [first, again]) == ["Again: both as itself"]
  expect sources(editions[..2], [first, second, again]) == ["B: both as b", "A: both as a"]
}

test "work under a skill's old and new names adds up to a finish, in the later edition" {
  editions = [changed(1, [], "a z"), changed(2, [change("a", "b"), change("z", "y")], "b y")]
  work = [finished(lesson("A", "a")), finished(lesson("Y", "y"), edition: 2, on_day: 23)]
  expect finish(editions, work[..1]) is none
  expect finish(editions, work) == Finish { edition: 2, at: day(23) }
}

test "splitting and combining a skill over and over names its lesson once" {
  changes = List.filled_by(100, i => [change("w{i}", "a{i} b{i}"), change("a{i} b{i}", "w{i + 1}")])
  editions = [changed(1, [], "w0"), changed(2, changes.flat_map(pair => pair), "w100")]
  expect sources(editions, [finished(lesson("Old", "w0"))]) == ["Old: w100 as w0"]
}
