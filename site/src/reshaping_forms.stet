// The dialogs that split a lesson in two, and merge two into one.
import calls
import ../../share/syllabus { Lesson, skills_of }
import ../../src/drafting
import ./layout { Field, FormButtons, FormDialog }
import ./syllabus_views { SkillList, study_time }

pub view SplitLessonDialog(course_id: Text, lesson: Lesson, on.close) {
  live decision = calls.deciding_on(lesson)

  <FormDialog title="Split “{lesson.title}”" on.close={on.close()}>
    <form
      on.submit={
        await Server.drafting.split_lesson(course_id, @decision.seen, form)
        on.close()
      }
    >
      <p class="muted">
        "The two lessons share out its skills and its {lesson.minutes} minutes. Whoever has covered it is credited with both."
      </p>
      <Field label="First lesson" name="first_title" value={lesson.title} required autofocus/>
      <div class="title-and-minutes">
        <Field label="Second lesson" name="second_title" required autocomplete="off"/>
        <Field
          label="Its minutes"
          name="minutes"
          value="{lesson.minutes / 2}"
          required
          inputmode="numeric"
        />
      </div>
      <fieldset name="skills">
        <legend>"Skills that move to the second lesson"</legend>
        for skill in lesson.skills {
          <label><input type="checkbox" name="skills" value={skill}/>{skill}</label>
        }
      </fieldset>
      <FormButtons accept="Split" on.cancel={on.close()}/>
    </form>
  </FormDialog>
}

pub view MergeLessonsDialog(course_id: Text, first: Lesson, second: Lesson, on.close) {
  live decision = calls.deciding_on((first, second))
  live skills = skills_of([copy first, copy second])

  <FormDialog title="Merge two lessons" on.close={on.close()}>
    <form
      on.submit={
        await Server.drafting.merge_lessons(course_id, @decision.seen, form)
        on.close()
      }
    >
      <p class="muted">
        "{first.title} and {second.title} become one lesson of {study_time(first.minutes + second.minutes)}. A learner is credited with it only if they've covered all of these skills."
      </p>
      <SkillList skills={@skills}/>
      <Field label="Title" name="title" value={first.title} required autofocus/>
      <FormButtons accept="Merge" on.cancel={on.close()}/>
    </form>
  </FormDialog>
}
