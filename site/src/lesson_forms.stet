// The dialogs that add a lesson to the draft, and edit one.
import drafts
import editing { Draft }
import text_search
import widgets/combobox { MultiSelect, Option }
import ../../share/syllabus { Lesson, Minutes, Notes, Skill, Skills, Title }
import ../../src/drafting { LessonDetails }
import ./layout { Field, FormButtons, FormDialog }

pub view NewLessonDialog(course_id: Text, known: [Skill], on.close) {
  var draft = Draft<LessonDetails>.blank()

  <FormDialog title="New lesson" on.close={on.close()}>
    <form
      edits={edit @draft}
      key={course_id}
      on.submit={
        await Server.drafting.add_lesson(course_id, form)
        on.close()
      }
    >
      <TitleAndMinutes title={edit @draft.title} minutes={edit @draft.minutes}/>
      <SkillsField skills={edit @draft.skills} known={known}/>
      <NotesField notes={edit @draft.notes}/>
      <drafts.Autosave name="new lesson"/>
      <FormButtons accept="Add to draft" on.cancel={on.close()}/>
    </form>
  </FormDialog>
}

pub view EditLessonDialog(course_id: Text, lesson: Lesson, known: [Skill], on.close) {
  var draft = Draft.of(lesson)

  <FormDialog title="Edit lesson" on.close={on.close()}>
    <form
      edits={edit @draft}
      key={lesson.id}
      on.submit={
        await Server.drafting.update_lesson(course_id, lesson.id, form)
        on.close()
      }
    >
      <TitleAndMinutes title={edit @draft.title} minutes={edit @draft.minutes}/>
      <SkillsField skills={edit @draft.skills} known={known}/>
      <NotesField notes={edit @draft.notes}/>
      <drafts.Autosave name="lesson {lesson.id}"/>
      <FormButtons accept="Save" on.cancel={on.close()}/>
    </form>
  </FormDialog>
}

view TitleAndMinutes(edit title: Draft<Title>, edit minutes: Draft<Minutes>) {
  <div class="title-and-minutes">
    <Field label="Title" value={edit @title} required autocomplete="off" autofocus/>
    <Field label="Minutes" value={edit @minutes} required inputmode="numeric"/>
  </div>
}

view SkillsField(edit skills: Draft<Skills>, known: [Skill]) {
  var search = ""
  live typed = Text(@search.trim())
  live is_chosen = @skills.any(skill => skill.text() == @typed)

  // The list would leave out a name that's already chosen, and Enter would pick the next one.
  live offered = if @is_chosen { List<Text>() } else { suggestions(@typed, known) }

  fn choose(options: [Option]) {
    @skills.clear()
    for option in options { editing.enter(edit @skills.add(), option.value) }
  }

  <div class="skills-field">
    <label for="skills">"Skills it teaches"</label>
    <MultiSelect
      id="skills"
      form-part={edit @skills}
      allows_custom={true}
      no_options={
        if @is_chosen {
          "This lesson has that skill"
        } else {
          "Press Enter to add this as a new skill"
        }
      }
      chosen={@skills.map(skill => option_for(skill.text()))}
      options={@offered.map(skill => option_for(skill))}
      on.search={@search = value}
      on.change={choose(value)}
    />
    <small class="muted">
      "Credit goes by a skill's name, so pick the existing one where it fits. To rename one, use “Change skills”."
    </small>
  </div>
}

// Enter picks the first, so that has to be what was typed. Otherwise "Tea" would add Steaming.
fn suggestions(typed: Str, known: [Skill]) -> List<Text> {
  similar = known.filter(skill => text_search.contains(skill, typed)).map(skill => Text(skill))
  if typed.is_empty() or similar.is_empty() { return similar }
  [Text(typed)] + similar.filter(name => name != typed)
}

pub fn option_for(name: Str) -> Option { Option { value: name, label: name } }

view NotesField(edit notes: Draft<Notes>) {
  <div>
    <label>"Notes for learners" <textarea rows="3" value={edit @notes}></textarea></label>
  </div>
}
