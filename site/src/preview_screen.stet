// Where an author sees what her draft would do, and publishes it.
import calls
import icons { Icon }
import router
import widgets/toasts
import ../../share/syllabus { Lesson, dropped_skills }
import ../../src/drafting { Outline }
import ./comparison_dialog { ComparisonDialog }
import ./edition_map { EditionMap }
import ./forecast_views { ForecastTable, OutcomeCounts, would_finish }
import ./layout { FormButtons, FormDialog }
import ./studio { Studio }
import ./syllabus_views { ChangeList, LessonList, SkillList }
import ../../src/cohort { Preview }
import ../../src/publishing

view PreviewScreen(id: Text, edit learner: Text = "") at "/teach/{id}/preview" in Studio {
  live preview = await Server.cohort.preview(id)

  if @preview.obstacle is some(reason) {
    <div class="empty">
      <Icon name={icons.eye}/>
      <h2>"There's nothing to publish"</h2>
      <p>{reason}</p>
      <a class="button" href="/teach/{id}/draft">"Work on the draft"</a>
    </div>
  } else {
    <PublishBar preview={@preview}/>
    if @preview.forecasts.is_empty() {
      <p class="alert">"Nobody is enrolled, so there's no progress to carry over."</p>
    } else {
      <OutcomeCounts forecasts={@preview.forecasts}/>
      <ForecastTable
        forecasts={@preview.forecasts}
        drafted_number={@preview.outline.number}
        on.open={@learner = value}
      />
    }
    <Changes before={@preview.current_lessons} outline={@preview.outline}/>
  }
  if @preview.forecasts.first_where(forecast => forecast.id == @learner) is some(chosen) {
    <ComparisonDialog
      course_id={id}
      learner_id={chosen.id}
      name={chosen.name}
      on.close={@learner = ""}
    />
  }
}

view Changes(before: [Lesson], outline: Outline) {
  if before.is_empty() {
    <LessonList lessons={outline.lessons}/>
  } else {
    <h2>"Where the skills go"</h2>
    <ChangeList changes={outline.changes}/>
    <EditionMap
      before={before}
      changes={outline.changes}
      after={outline.lessons}
      number={outline.number}
    />
  }
}

view PublishBar(preview: Preview) {
  live outline = preview.outline
  live decision = calls.deciding_on(@outline)
  var is_asking = false

  <div class="toolbar">
    <hgroup>
      <h2>"Preview of edition {@outline.number}"</h2>
      <p>
        "These figures follow your learners as they work. Choose a name to compare their paths."
      </p>
    </hgroup>
    <button
      class="primary"
      disabled={preview.size_refusal is not none}
      on.click={@is_asking = true}
    >
      <Icon name={icons.send}/>"Publish…"
    </button>
  </div>
  if preview.size_refusal is some(reason) {
    <p class="alert warning" role="status">"This draft can't be published. {reason}"</p>
  }
  if @is_asking {
    <FormDialog title="Publish edition {@outline.number}?" on.close={@is_asking = false}>
      <form
        on.submit={
          await Server.publishing.publish(@decision.seen, form)
          toasts.show("Your new edition is live.", kind: :success)
          router.push("/teach/{@outline.course_id}")
        }
      >
        <p>
          "Every learner moves to it at once, with all that they've checked off by then. Anyone who has finished stays finished. A published edition can't be changed, only followed by another."
        </p>
        <FinishWarning preview={preview}/>
        <div>
          <label>
            "Note to learners"
            <textarea name="note" rows="3" placeholder="What has changed, and why"></textarea>
          </label>
        </div>
        <FormButtons accept="Publish" on.cancel={@is_asking = false}/>
      </form>
    </FormDialog>
  }
}

const most_skills_named = 10

// The author mustn't learn whether anyone has left, so the last sentence is always there.
view FinishWarning(preview: Preview) {
  live dropped =
    dropped_skills(preview.current_lessons, preview.outline.changes, preview.outline.lessons)
  live named = min(@dropped.size, most_skills_named)
  live finishers = preview.forecasts.count(would_finish)

  if not @dropped.is_empty() {
    <div class="alert warning finish-warning" role="status">
      <p>"This edition drops {@dropped.size.with_noun("skill", "skills")}:"</p>
      <SkillList skills={@dropped[..@named]}/>
      if @dropped.size > @named {
        <p class="more">"and {(@dropped.size - @named).with_commas()} more"</p>
      }
      <p>
        <strong>
          "{@finishers.with_noun("enrolled learner", "enrolled learners")} would finish."
        </strong>
      </p>
      <p>
        "Those finishes are final, even if a later edition brings a skill back. People who have left the course can finish this way too."
      </p>
    </div>
  }
}
