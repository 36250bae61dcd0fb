import ./helpers/values { day, edition, finished, lesson }

fn grinding() -> Lesson { lesson("Grinding", "grind", minutes: 20) }
fn milk() -> Lesson { lesson("Milk", "steam pour", minutes: 45) }
fn oat() -> Lesson { lesson("Oat", "oat steam", minutes: 15) }

test "time left is the whole of each lesson that isn't covered" {
  editions = [edition(1, [grinding(), milk()]), edition(2, [grinding(), milk(), oat()])]
  expect progress(editions, [finished(grinding()), finished(oat(), edition: 2)]) == Progress {
    done: Portion { lessons: 1, minutes: 15 },
    credited: Portion { lessons: 1, minutes: 20 },
    to_do: Portion { lessons: 1, minutes: 45 },
    minutes_left: 45,
    finish: none,
  }
}

test "a graduate stays one, and a lesson that's added is optional" {
  editions = [edition(1, [grinding(), milk()]), edition(2, [grinding(), milk(), oat()])]
  after = progress(editions, [finished(milk(), on_day: 14), finished(grinding(), on_day: 12)])
  expect after.finish == Finish { edition: 1, at: day(14) }
  expect after.minutes_left == 0 and after.to_do.minutes == 15
}

test "dropping someone's last lesson finishes them, even if it comes back later" {
  editions = [
    edition(1, [grinding(), milk()]),
    edition(2, [grinding()]),
    edition(3, [grinding(), milk()]),
  ]
  expect finish(editions[..1], [finished(grinding())]) is none
  expect finish(editions, [finished(grinding())]) == Finish { edition: 2, at: day(20) }
}

test "an edition can't be finished once it has been replaced" {
  editions = [edition(1, [grinding(), milk()]), edition(2, [grinding(), milk(), oat()])]
  expect finish(editions, [finished(grinding()), finished(milk(), edition: 2)]) is none
}

test "retaking a lesson doesn't move the date of a finish" {
  review = lesson("Review", "grind")
  work = [finished(grinding(), on_day: 12), finished(review, on_day: 18)]
  expect finish([edition(1, [grinding(), review])], work) == Finish { edition: 1, at: day(12) }
}

// A set of up to four skills, with a bit for each.
type SkillBits = Int where 1 <= it <= 15
type Event = publish(SkillBits, SkillBits, SkillBits) | check_off(u8)

fn lesson_of(position: Int, bits: Int) -> Lesson {
  skills = [1, 2, 4, 8].filter(bit => (bits & bit) != 0).map(bit => "{bit}")
  lesson("Lesson {position}", skills.join(" "), minutes: bits)
}

// The model works the other way: it keeps a flag, which it sets at the moment of finishing.
test "any history agrees with a tracker that notes the finish as it happens" (events: List<Event>) {
  var editions = List<Edition>(), work = List<Work>()
  var taught = List<Int>(), known = 0, noted: Finish? = none
  for today, event in events {
    match event {
      :publish(first, second, third) => {
        taught = [first, second, third]
        lessons = List.filled_by(3, i => lesson_of(i, taught[i]))
        editions.push(Edition { ..edition(editions.size + 1, lessons), published_at: day(today) })
      }
      :check_off(choice) => {
        current = editions.last() else continue
        work.push(finished(current.lessons[choice % 3], edition: current.number, on_day: today))
        known |= taught[choice % 3]
      }
    }

    left = taught.filter(bits => (bits & ~known) != 0).sum()
    if left == 0 and noted is none { noted = Finish { edition: editions.size, at: day(today) } }
    shown = progress(editions, work)
    expect shown.finish == noted
    expect shown.minutes_left == if noted is none { left } else { 0 }
  }
}
