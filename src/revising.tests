test "a skill keeps the course's spelling, and is listed once" {
  expect respelled([" CRÈME art ", "Oat", "oat "], ["Crème art"]) == ["Crème art", "Oat"]
  expect respelled(["C#", "C++"], ["C"]) == ["C#", "C++"]
}

test "a name that trimming would empty isn't a skill" {
  expect Skill.of(each(" ", "\u{a0}", "\u{feff}")) is none
}
