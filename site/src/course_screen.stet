// A course as a learner sees it.
import icons { Icon }
import locale
import widgets/dialog
import ../../share/refusals
import ../../src/credit { FinishedLesson, Step }
import ../../src/learning { Journey, Listing }
import ./layout { Shell }
import ./path { LessonPath }
import ./progress_views { ProgressSummary }
import ./syllabus_views { lesson_count, study_time }

view CourseScreen(id: Text) at "/courses/{id}" in Shell {
  live journey = await Server.learning.journey(id)
  live course = @journey.course

  <title>{@course.details.title}</title>
  <header>
    <hgroup>
      <h1>{@course.details.title}</h1>
      <p>
        "By {@course.author} · Edition {@course.edition} · {lesson_count(@course.lessons)} · {study_time(@course.minutes)}"
      </p>
    </hgroup>
    if not @course.is_enrolled {
      <button class="primary" on.click={await Server.learning.enroll(id)}>"Enroll"</button>
    }
  </header>
  if not @course.details.summary.is_blank() { <p class="notes">{@course.details.summary}</p> }
  if @course.is_enrolled {
    <ProgressSummary progress={@course.progress}/>
  } else {
    <p class="alert">
      "Enroll to check off lessons. {@course.author} will see your name and your progress."
    </p>
  }
  if has_earlier_work(@journey) or not @journey.note.is_blank() {
    <EditionNotice journey={@journey}/>
  }
  <div class="with-aside">
    <div class="stack">
      <h2>"Your path"</h2>
      <LessonPath steps={@journey.steps} has_finished={@course.progress.finish is not none}>
        view control(step) {
          if @course.is_enrolled {
            <DoneBox course={@course} step={step}/>
          }
        }
      </LessonPath>
    </div>
    <aside class="stack">
      <History history={@journey.history}/>
      if @course.is_enrolled { <LeaveButton course={@course}/> }
    </aside>
  </div>
}

view LeaveButton(course: Listing) {
  <button
    class="small"
    on.click={
      detail = "{course.author} will no longer see your progress. It's kept in case you come back."
      if await dialog.confirm("Leave this course?", detail: detail, accept: "Leave") {
        await Server.learning.leave(course.id)
      }
    }
  >
    "Leave course"
  </button>
}

fn has_earlier_work(journey: Journey) -> Bool {
  journey.history.any(finished => finished.edition < journey.course.edition)
}

view EditionNotice(journey: Journey) {
  <div class="alert primary edition-notice" role="status">
    <Icon name={icons.sparkles}/>
    <div>
      <p>
        <strong>
          "Edition {journey.course.edition} came out on {locale.moment_date(journey.published_at)}. "
        </strong>
        if journey.course.progress.finish is not none {
          "You've finished this course, and no new edition changes that."
        } else if has_earlier_work(journey) {
          "Your path shows what your finished lessons count toward."
        }
      </p>
      if not journey.note.is_blank() {
        <p class="notes">"{journey.course.author}: “{journey.note}”"</p>
      }
    </div>
  </div>
}

// The box shows the value that's being saved until the server replies.
view DoneBox(course: Listing, step: Step) {
  live id = step.lesson.id
  live label = if step.status is :credited { "Took it anyway" } else { "Done" }

  action set_done(is_done: Bool) {
    restart if running

    // A new edition may come out while they decide, and their answer wasn't about that one.
    edition = course.edition
    await Server.learning.set_done(@id, course.id, edition, is_done) catch refusal {
      if refusal.code != refusals.would_lose_finish { fail refusal }
      if await dialog.confirm(
        "Uncheck {step.lesson.title}?",
        detail: "You'll no longer have finished this course. If a new edition comes out before you finish again, it may ask more of you.",
        accept: "Uncheck",
        is_destructive: true,
      ) {
        await Server.learning.set_done(@id, course.id, edition, false, gives_up_finish: true)
      }
    }
  }

  <label class="done-box">
    <input
      type="checkbox"
      aria-label="{@label}: {step.lesson.title}"
      checked={Server.learning.set_done.pending_for(@id)?.is_done else (step.status is :done)}
      on.change={set_done(checked)}
    />
    {@label}
  </label>
}

view History(history: [FinishedLesson]) {
  <h2>"Lessons you've finished"</h2>
  if history.is_empty() {
    <p class="muted">"What you check off is kept here, whatever happens to the course."</p>
  }
  <ul class="list history">
    for i, finished in history key i {
      <li>
        <div>
          <span>{finished.title}</span>
          <small>"Edition {finished.edition} · {locale.moment_date(finished.done_at)}"</small>
        </div>
      </li>
    }
  </ul>
}
