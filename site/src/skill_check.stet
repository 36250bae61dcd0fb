// Points out what a draft does to the course's skills, so that a slip is seen before it costs
// anyone their credit.
import ../../share/syllabus { Lesson, Skill, dropped_skills, skills_of }
import ../../src/drafting { Workbench }
import ./syllabus_views { ChangeList, SkillList }

pub view SkillCheck(bench: Workbench) {
  live drafted = skills_of(bench.outline.lessons)
  live kept = @drafted.filter(skill => bench.published_skills.has(skill))
  live added = @drafted.filter(skill => not bench.published_skills.has(skill))
  live dropped = dropped_skills(bench.current_lessons, bench.outline.changes, bench.outline.lessons)

  <aside class="card stack skill-check">
    <h2>"Skill check"</h2>
    if @drafted.is_empty() and @dropped.is_empty() {
      <p class="muted">
        "Skills are what carry a learner's progress from one edition to the next."
      </p>
    }
    <ChangeList changes={bench.outline.changes}/>
    <SkillGroup class="added" title="New" skills={@added}>
      "Nobody has covered these yet."
    </SkillGroup>
    <SkillGroup class="dropped" title="No longer taught" skills={@dropped}>
      "These won't earn any credit in this edition."
    </SkillGroup>
    <SkillGroup class="kept" title="Carried over" skills={@kept}>
      "Earlier work on these still counts."
    </SkillGroup>
    for lesson in repeats(bench.outline.lessons) {
      <p class="alert warning">
        "The lessons before “{lesson.title}” teach all of its skills, so it will be credited without being taken."
      </p>
    }
  </aside>
}

view SkillGroup(title: Str, skills: [Skill], children: view(), ...div) {
  if not skills.is_empty() {
    <div class="skill-group" ...>
      <h3>"{title} ({skills.size})"</h3>
      <small class="muted">children()</small>
      <SkillList skills={skills}/>
    </div>
  }
}

// The lessons that teach nothing beyond those before them.
fn repeats(lessons: [Lesson]) -> List<Lesson> {
  var taught = Set<Skill>(), found = List<Lesson>()
  for lesson in lessons {
    if lesson.skills.all(skill => taught.has(skill)) { found.push(lesson) }
    taught.extend(lesson.skills)
  }

  found
}
