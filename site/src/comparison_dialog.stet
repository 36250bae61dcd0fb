// One learner's path as their author sees it, under the current edition and under the draft.
import avatar { Avatar }
import icons { Icon }
import widgets/dialog { Dialog }
import ../../src/cohort { EditionPath }
import ./path { LessonPath }
import ./progress_views { ProgressFigures }

// A learner's name, which opens their path.
pub view LearnerButton(name: Str, on.click) {
  <button class="plain learner" aria-label="See {name}'s path" on.click={on.click()}>
    <Avatar name={name}/>
    <span class="name">{name}</span>
  </button>
}

pub view ComparisonDialog(course_id: Text, learner_id: Text, name: Str, on.close) {
  live comparison = Server.cohort.comparison(course_id, learner_id)

  <Dialog class="comparison" aria-label="{name}'s path" on.close={on.close()}>
    <div class="stack">
      <div class="row">
        <h2>"{name}'s path"</h2>
        <button class="ghost icon end" aria-label="Close" on.click={on.close()}>
          <Icon name={icons.x}/>
        </button>
      </div>
      if @comparison is some(comparison) {
        <div class="columns">
          <Side
            class="stack current"
            title="Now, in edition {comparison.current.edition}"
            side={comparison.current}
          />
          if comparison.drafted is some(drafted) {
            <Side
              class="stack drafted"
              title="If you publish edition {drafted.edition}"
              side={drafted}
            />
          }
        </div>
      }
    </div>
  </Dialog>
}

view Side(title: Str, side: EditionPath, ...div) {
  <div ...>
    <h3>{title}</h3>
    <ProgressFigures progress={side.progress}/>
    <LessonPath steps={side.steps} has_finished={side.progress.finish is not none}/>
  </div>
}
