test "a skill keeps the course's spelling, and is listed once" {
  expect respelled([" CRÈME art ", "Oat", "oat "], ["Crème art"]) == ["Crème art", "Oat"]
  expect respelled(["C#", "C++"], ["C"]) == ["C#", "C++"]
}

table Blank | text: Str {
  space     | " "
  tab       | "\t"
  newline   | "\n"
  no_break  | "\u{a0}"
  narrow    | "\u{202f}"
  em        | "\u{2003}"
  wide      | "\u{3000}"
}

type Gap = List<Blank> where 1 <= it.size <= 3

fn spaced_name(first: Gap, second: Gap) -> Skill {
  Skill("Use{first.map(it => it.text).join("")}an{second.map(it => it.text).join("")}AED")
}

test "however it's spaced, a name is one skill, and a new one has single spaces" (
  typed: (Gap, Gap),
  other: (Gap, Gap),
) {
  (name, other_name) = (spaced_name(typed.0, typed.1), spaced_name(other.0, other.1))
  expect respelled([copy name, copy other_name], ["Use anAED"]) == ["Use an AED"]
  expect respelled([copy name], [copy other_name]) == [copy other_name]
}

test "look-alikes stay separate, and any other spacing gets the first of them" (
  gaps: List<(Gap, Gap)>,
  typed: (Gap, Gap),
) {
  known = Set.of(gaps.map(it => spaced_name(it.0, it.1))).into_list()
  expect respelled(known.reversed().map(name => Skill(name.upper_ascii())), known)
    == known.reversed()
  name = spaced_name(typed.0, typed.1)
  first = known.first() else return
  expect respelled([copy name], known) == [if known.has(name) { copy name } else { copy first }]
}

test "a name that has been saved is the same skill when it's typed again" (name: Skill) {
  saved = respelled([copy name], [])
  expect respelled([copy name], saved) == saved and respelled(saved, saved) == saved
}

test "editing a lesson doesn't merge its look-alike with another, until that's retyped" {
  (one, two) = (Skill("Chest compressions"), Skill("Chest  compressions"))
  expect respelled([copy two], [copy one], own: [copy two]) == [copy two]
  expect respelled([copy one], [copy two], own: [copy one]) == [copy one]
  expect respelled([copy one], [copy one], own: [copy two]) == [copy one]
  expect respelled([copy one], [], own: [copy two]) == [copy one]
  expect respelled([copy one, copy two], [], own: [copy two]) == [copy two]
}

test "a name that trimming would empty isn't a skill" {
  expect Skill.of(each(" ", "\u{a0}", "\u{feff}")) is none
}

test "the page takes a name for the look-alike that differs least from it" {
  (two, no_break, one) = (Skill("Head  tilt"), Skill("Head\u{a0}tilt"), Skill("Head tilt"))
  skills = [copy two, copy no_break, copy one]
  for skill in skills { expect skill_named(skill.upper_ascii(), skills) == skill }
  expect skill_named("head   tilt", skills) == two
  expect skill_named(each("Head", "Héad tilt"), skills) is none
}

test "a search gives the very name, then those typed in full, and then longer ones" {
  expect search("creme", ["Creme art", "Milk", "Crème", "CREME", "creme"])
    == ["creme", "Crème", "CREME", "Creme art"]
}
