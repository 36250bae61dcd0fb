// A learner's path through an edition, with the finished lessons that earned each credit.
import icons { Icon }
import locale
import ../../share/syllabus { Skill }
import ../../src/credit { Step }
import ./syllabus_views { study_time }

// `control` draws what the viewer can do with a step, if anything.
pub view LessonPath(steps: [Step], has_finished: Bool, control: view(Step)) {
  live next = steps.find_where(step => step.status is :to_do)

  <ol class="path">
    for i, step in steps key step.lesson.id {
      <li class="step {step.status.name}" class.next={@next == i and not has_finished}>
        <span class="marker" aria-hidden="true">
          match step.status {
            :done => <Icon name={icons.check}/>
            :credited => <Icon name={icons.award}/>
            :to_do => "{i + 1}"
          }
        </span>
        <div class="card lesson">
          <StepHeading step={step} is_next={@next == i} has_finished={has_finished}/>
          if not step.lesson.notes.is_blank() { <p class="notes">{step.lesson.notes}</p> }
          <div class="skills-and-control"><StepSkills step={step}/>control(step)</div>
          if step.status is not :done and not step.sources.is_empty() { <Sources step={step}/> }
        </div>
      </li>
    }
  </ol>
}

view StepHeading(step: Step, is_next: Bool, has_finished: Bool) {
  <div class="lesson-heading">
    <h3>{step.lesson.title}</h3>
    match step.status {
      :done => <span class="badge success">"Checked off"</span>
      :credited => <span class="badge primary">"Credited"</span>
      :to_do if has_finished => <span class="badge">"Optional"</span>
      :to_do => if is_next { <span class="badge warning">"Up next"</span> }
    }
    <span class="minutes">{study_time(step.lesson.minutes)}</span>
  </div>
}

view StepSkills(step: Step) {
  <ul class="skills">
    for skill in step.lesson.skills {
      if step.missing.has(skill) {
        <li class="skill missing">{skill}</li>
      } else {
        <li class="skill covered"><Icon name={icons.check}/>{skill}</li>
      }
    }
  </ul>
}

view Sources(step: Step) {
  <div class="sources">
    for i, source in step.sources key i {
      <p>
        <strong>{source.lesson.title}</strong>
        " covered {locale.list(source.skills.map(skill => share_of(skill, step)))} "
        <span class="muted">
          if source.former_names.is_empty() {
            "(edition {source.lesson.edition})"
          } else {
            "(edition {source.lesson.edition}, as {locale.list(source.former_names.map(name => "“{name}”"))})"
          }
        </span>
      </p>
    }
    if not step.missing.is_empty() { <p>"Still to learn: {locale.list(step.missing)}"</p> }
  </div>
}

// Only a combined skill, or one that comes from it, has more than one source.
fn share_of(skill: Skill, step: Step) -> Text {
  if step.sources.count(source => source.skills.has(skill)) > 1 { "part of {skill}" } else { skill }
}
