// A drawing of two editions side by side, with a ribbon wherever their lessons share skills.
import locale
import ../../share/syllabus { Lesson, SkillChange, became }
import ./syllabus_views { count_and_time, study_time }

// `from` is a lesson's position in the earlier edition, and `to` one's in the later.
data Ribbon { from: Int, to: Int, shared_skills: Int }

fn ribbons_between(before: [Lesson], changes: [SkillChange], after: [Lesson]) -> List<Ribbon> {
  var ribbons = List<Ribbon>()
  for from, earlier in before {
    taught = became(Set.of(earlier.skills), changes)
    for to, later in after {
      shared_skills = later.skills.count(skill => taught.has(skill))
      if shared_skills > 0 { ribbons.push(Ribbon { from, to, shared_skills }) }
    }
  }

  ribbons
}

// `after` has the lessons of edition `number`, and `changes` lead to its skills. `control` draws
// what the viewer can do with one of those lessons, if anything.
pub view EditionMap(
  before: [Lesson],
  changes: [SkillChange],
  after: [Lesson],
  number: Int,
  control: view(Lesson),
) {
  live ribbons = ribbons_between(before, changes, after)

  // Each lesson's row is 10 units high in the drawing.
  live height = max(before.size, after.size) * 10

  <div class="edition-map">
    <p><strong>"Edition {number - 1}"</strong><small>{count_and_time(before)}</small></p>
    <p class="later"><strong>"Edition {number}"</strong><small>{count_and_time(after)}</small></p>
    <ol class="earlier">
      for i, lesson in before {
        <MapLesson lesson={lesson}>
          if not @ribbons.any(it => it.from == i) {
            <span class="badge warning">"Dropped"</span>
          }
        </MapLesson>
      }
    </ol>
    <div class="ribbons">
      <svg
        viewBox="0 0 100 {@height}"
        preserveAspectRatio="none"
        role="img"
        aria-label="Ribbons join the lessons that share skills"
      >
        for ribbon in @ribbons key (ribbon.from, ribbon.to) {
          (start, end) = (ribbon.from * 10 + 5, ribbon.to * 10 + 5)
          <path
            d="M0 {start} C50 {start} 50 {end} 100 {end}"
            stroke-width="{min(ribbon.shared_skills, 5) * 7}"
          />
        }
      </svg>
    </div>
    <ol class="later">
      for i, lesson in after {
        <MapLesson lesson={lesson}>
          if not @ribbons.any(it => it.to == i) {
            <span class="badge warning">"Added"</span>
          }
          control(lesson)
        </MapLesson>
      }
    </ol>
  </div>
}

view MapLesson(lesson: Lesson, children: view()) {
  <li tabindex="0" data-tip="{lesson.title}: {locale.list(lesson.skills)}">
    <div>
      <strong>{lesson.title}</strong>
      <small>"{study_time(lesson.minutes)} · {lesson.skills.join(", ")}"</small>
    </div>
    children()
  </li>
}
