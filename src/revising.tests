import ./helpers/values { change, lesson }

fn split_espresso(skills: List<Skill>, minutes: Minutes) -> (Lesson, Lesson) {
  plan = Split { first_title: "A", second_title: "B", skills, minutes }
  split(lesson("Espresso", "grind tamp", minutes: 60), plan, "new")
}

test "a split leaves something for each half" {
  expect split_espresso(["oat"], 20) fails e
    and e.message == "Choose a skill for the second lesson."
  expect split_espresso(["grind", "tamp"], 20) fails e
    and e.message == "Leave a skill for the first lesson."
  expect split_espresso(["tamp"], 60) fails e
    and e.message == "Leave some time for the first lesson."
}

test "a merge lists a shared skill once, and keeps both lessons' notes" {
  first = Lesson { ..lesson("A", "steam pour"), notes: "Bring a jug." }
  second = Lesson { ..lesson("B", "pour oat"), notes: "And a cloth." }
  both = merged(first, second, "Milk")
  expect both.skills == ["steam", "pour", "oat"] and both.notes == "Bring a jug.\n\nAnd a cloth."
}

test "a merge that's too large for one lesson is refused" {
  small = Lesson { ..lesson("A", "steam"), notes: "Bring a jug." }
  large = each(
    lesson("B", "pour", minutes: 6_000),
    lesson("B", List.filled_by(30, i => "{i}").join(" ")),
    Lesson { ..small, notes: "x".repeat(4_000) },
  )
  expect merged(small, large, "Milk") fails e and e.message.ends_with("for one lesson.")
}

test "an old lesson's new names stand where the first old one stood, each once" {
  old_lesson = lesson("Old", "a b c")
  expect skills_after(old_lesson, []) == ["a", "b", "c"]
  expect skills_after(old_lesson, [change("a", "x y"), change("x", "p q"), change("z", "w")])
    == ["p", "q", "y", "b", "c"]
  expect skills_after(old_lesson, [change("c a", "both"), change("both", "x y")]) == ["x", "y", "b"]
  expect skills_after(old_lesson, [change("b", "B"), change("B", "b")]) == ["a", "b", "c"]
}

test "an old lesson isn't given a combined skill that it taught only part of" {
  changes = [change("a", "x"), change("x y z", "all"), change("all", "p q")]
  expect skills_after(lesson("Old", "a b"), changes[..each(2, 3)]) fails e
    and e.message
      == "“Old” can't be added, since it teaches only part of what was combined into “all”. It lacks “y” and “z”."
}

test "an old lesson may have over 30 skills along the way, but not at the end" {
  full = lesson("Kit", List.filled_by(30, i => "{i}").join(" "))
  expect skills_after(full, [change("0", "a b")]) fails e
    and e.message == "“Kit” can't be added, since it would have over 30 skills."
  expect skills_after(full, [change("0", "a b"), change("b 29", "c")])
    == [Skill("a"), "c"] + full.skills[1..29]
}

// Rewrites a list, a change at a time. Gives none if a combine finds only some of its skills.
fn rewritten_plainly(skills: [Skill], changes: [SkillChange]) -> List<Skill>? {
  var names: List<Skill> = skills
  for made in changes {
    if not [0, made.from.size].has(names.count(name => made.from.has(name))) { return none }
    var next = List<Skill>()
    for name in names {
      if not made.from.has(name) {
        next.push(name)
      } else if not next.has(made.to[0]) {
        next.extend(made.to)
      }
    }

    names = next
  }

  names
}

// A u8 picks one of the course's skills.
type Regrouping = rename(u8) | rename_and_back(u8) | split(u8, parts: u8) | combine(u8, u8)

fn picked(skills: [Skill], choice: Int) -> Skill { skills[choice % skills.size] }

test "after any changes, an old lesson has the skills that rewriting it would give" (
  steps: List<Regrouping>,
) {
  taken = lesson("Old", "a b c d e f")
  var current: List<Skill> = ["a", "b", "c", "other", "d", "e", "f"]
  var changes = List<SkillChange>()
  for i, step in steps {
    made: List<SkillChange> = match step {
      :rename(at) => [change(picked(current, at), "{i}")]
      :rename_and_back(at) => [
        change(picked(current, at), "{i}"),
        change("{i}", picked(current, at)),
      ]
      :split(at, parts) => [
        change(picked(current, at), List.filled_by(2 + parts % 9, j => "{i}.{j}").join(" ")),
      ]
      :combine(at, other) => [change("{picked(current, at)} {picked(current, other)}", "{i}")]
    }

    current = rewritten_plainly(current, made) else continue
    changes.extend(made)
    if rewritten_plainly(taken.skills, changes) is some(due) and due.size <= 30 {
      expect skills_after(taken, changes) == due
    } else {
      expect skills_after(taken, changes) fails _
    }
  }
}

// An account has room for about this many changes.
test "an old lesson follows 40,000 changes, through which it has 180,000 skills" {
  set_time_limit(120s)
  var splits = List<SkillChange>(), combines = List<SkillChange>()
  for i in 0..20_000 {
    rest = List.filled_by(9, j => "{i}.{j}").join(" ")
    splits.push(change("s{i}", "{rest} s{i + 1}"))
    combines.push(change("{rest} c{i + 1}", "c{i}"))
  }

  changes = splits + [change("s20000", "c20000")] + combines.reversed()
  expect skills_after(lesson("Old", "a s0 z"), changes) == ["a", "c0", "z"]
}
