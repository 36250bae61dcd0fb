// A learner's progress, as a bar and as figures.
import locale
import ../../src/standing { Progress }
import ./syllabus_views { study_time }

fn covered_lessons(progress: Progress) -> Text {
  covered = progress.done.lessons + progress.credited.lessons
  "{covered} of {covered + progress.to_do.lessons}"
}

// Each part is as wide as its share of the edition's minutes.
view ProgressBar(progress: Progress) {
  Progress { credited, done, to_do, .. } = progress

  <div
    class="progress-bar"
    role="img"
    aria-label="{study_time(credited.minutes)} credited, {study_time(done.minutes)} checked off, {study_time(to_do.minutes)} not covered"
  >
    <span class="credited" style.flex-grow="{credited.minutes}"></span>
    <span class="done" style.flex-grow="{done.minutes}"></span>
    <span style.flex-grow="{to_do.minutes}"></span>
  </div>
}

pub view ProgressKey() {
  <ul class="progress-key" aria-label="The bars' colors">
    <li class="credited">"Credited"</li>
    <li class="done">"Checked off"</li>
    <li>"Not covered"</li>
  </ul>
}

pub view ProgressFigures(progress: Progress) {
  <div class="progress-figures">
    <ProgressBar progress={progress}/>
    <div class="row figures">
      <span>"{covered_lessons(progress)} covered"</span>
      if progress.finish is none {
        <strong class="end">"{study_time(progress.minutes_left)} left"</strong>
      } else {
        <strong class="success end">"Finished"</strong>
      }
    </div>
  </div>
}

pub view ProgressSummary(progress: Progress) {
  <dl class="stats">
    <div>
      <dt>"Standing"</dt>
      if progress.finish is some(finish) {
        <dd>"Finished"</dd>
        <dd>"Edition {finish.edition}, {locale.moment_date(finish.at)}"</dd>
      } else {
        <dd>"Studying"</dd>
      }
    </div>
    <div>
      <dt>"Lessons covered"</dt>
      <dd>{covered_lessons(progress)}</dd>
      <dd>"{progress.credited.lessons} credited, {progress.done.lessons} checked off"</dd>
    </div>
    <div>
      <dt>"Time left"</dt>
      <dd>{study_time(progress.minutes_left)}</dd>
      if progress.finish is not none and progress.to_do.lessons > 0 {
        <dd>"{study_time(progress.to_do.minutes)} optional"</dd>
      }
    </div>
  </dl>
  <ProgressBar progress={progress}/>
}
