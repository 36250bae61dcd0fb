// The dialogs that add a lesson to the draft, and edit one.
import drafts
import editing { Draft }
import ../../share/syllabus { Lesson, Minutes, Notes, Skill, Skills, Title }
import ../../src/drafting { LessonDetails }
import ./layout { Field, FormButtons, FormDialog }
import ./skill_fields { SkillListField }

pub view NewLessonDialog(course_id: Text, known: [Skill], on.close) {
  var draft = Draft<LessonDetails>.blank()

  <FormDialog title="New lesson" on.close={on.close()}>
    <form
      edits={edit @draft}
      key={course_id}
      on.submit={
        await Server.drafting.add_lesson(course_id, form)
        on.close()
      }
    >
      <TitleAndMinutes title={edit @draft.title} minutes={edit @draft.minutes}/>
      <TaughtSkills skills={edit @draft.skills} known={known}/>
      <NotesField notes={edit @draft.notes}/>
      <drafts.Autosave name="new lesson"/>
      <FormButtons accept="Add to draft" on.cancel={on.close()}/>
    </form>
  </FormDialog>
}

pub view EditLessonDialog(course_id: Text, lesson: Lesson, known: [Skill], on.close) {
  var draft = Draft.of(lesson)

  <FormDialog title="Edit lesson" on.close={on.close()}>
    <form
      edits={edit @draft}
      key={lesson.id}
      on.submit={
        await Server.drafting.update_lesson(course_id, lesson.id, form)
        on.close()
      }
    >
      <TitleAndMinutes title={edit @draft.title} minutes={edit @draft.minutes}/>
      <TaughtSkills skills={edit @draft.skills} known={known}/>
      <NotesField notes={edit @draft.notes}/>
      <drafts.Autosave name="lesson {lesson.id}"/>
      <FormButtons accept="Save" on.cancel={on.close()}/>
    </form>
  </FormDialog>
}

view TitleAndMinutes(edit title: Draft<Title>, edit minutes: Draft<Minutes>) {
  <div class="title-and-minutes">
    <Field label="Title" value={edit @title} required autocomplete="off" autofocus/>
    <Field label="Minutes" value={edit @minutes} required inputmode="numeric"/>
  </div>
}

view TaughtSkills(edit skills: Draft<Skills>, known: [Skill]) {
  <SkillListField
    id="skills"
    label="Skills it teaches"
    form-part={edit @skills}
    names={@skills.map(skill => Text(skill.text()))}
    known={known}
    no_options="Press Enter to add this as a new skill"
    already_chosen="This lesson has that skill"
    on.change={
      @skills.clear()
      for name in value { editing.enter(edit @skills.add(), name) }
    }
  >
    "Credit goes by a skill's name, so pick the existing one where it fits. To rename one, use “Change skills”."
  </SkillListField>
}

view NotesField(edit notes: Draft<Notes>) {
  <div>
    <label>"Notes for learners" <textarea rows="3" value={edit @notes}></textarea></label>
  </div>
}
