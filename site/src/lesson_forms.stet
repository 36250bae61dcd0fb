// The dialogs that add a lesson to the draft, and edit one.
import editing { Draft }
import text_search
import widgets/combobox { MultiSelect, Option }
import ../../share/syllabus { Lesson, Minutes, Notes, Skill, Skills, Title }
import ../../src/drafting { LessonDetails }
import ./layout { Field, FormButtons, FormDialog }

pub view NewLessonDialog(course_id: Text, known: [Skill], on.close) {
  var draft = Draft<LessonDetails>.blank()

  <FormDialog title="New lesson" on.close={on.close()}>
    <form
      edits={edit @draft}
      key={course_id}
      on.submit={
        await Server.drafting.add_lesson(course_id, form)
        on.close()
      }
    >
      <TitleAndMinutes title={edit @draft.title} minutes={edit @draft.minutes}/>
      <SkillsField skills={edit @draft.skills} known={known}/>
      <NotesField notes={edit @draft.notes}/>
      <FormButtons accept="Add to draft" on.cancel={on.close()}/>
    </form>
  </FormDialog>
}

pub view EditLessonDialog(course_id: Text, lesson: Lesson, known: [Skill], on.close) {
  var draft = Draft.of(lesson)

  <FormDialog title="Edit lesson" on.close={on.close()}>
    <form
      edits={edit @draft}
      key={lesson.id}
      on.submit={
        await Server.drafting.update_lesson(course_id, lesson.id, form)
        on.close()
      }
    >
      <TitleAndMinutes title={edit @draft.title} minutes={edit @draft.minutes}/>
      <SkillsField skills={edit @draft.skills} known={known}/>
      <NotesField notes={edit @draft.notes}/>
      <FormButtons accept="Save" on.cancel={on.close()}/>
    </form>
  </FormDialog>
}

view TitleAndMinutes(edit title: Draft<Title>, edit minutes: Draft<Minutes>) {
  <div class="title-and-minutes">
    <Field label="Title" value={edit @title} required autocomplete="off" autofocus/>
    <Field label="Minutes" value={edit @minutes} required inputmode="numeric"/>
  </div>
}

view SkillsField(edit skills: Draft<Skills>, known: [Skill]) {
  var search = ""
  live offered = known.filter(skill => text_search.contains(skill, @search))

  fn choose(options: [Option]) {
    @skills.clear()
    for option in options { editing.enter(edit @skills.add(), option.value) }
  }

  <div class="skills-field">
    <label for="skills">"Skills it teaches"</label>
    <MultiSelect
      id="skills"
      form-part={edit @skills}
      allows_custom={true}
      no_options="Press Enter to add this as a new skill"
      chosen={@skills.map(skill => option_for(skill.text()))}
      options={@offered.map(skill => option_for(skill))}
      on.search={@search = value}
      on.change={choose(value)}
    />
    <small class="muted">
      "Credit goes by a skill's name, so pick the existing one where it fits."
    </small>
  </div>
}

fn option_for(name: Str) -> Option { Option { value: name, label: name } }

view NotesField(edit notes: Draft<Notes>) {
  <div>
    <label>"Notes for learners" <textarea rows="3" value={edit @notes}></textarea></label>
  </div>
}
