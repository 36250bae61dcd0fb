// The dialogs that rename, split and combine the skills that the draft teaches.
import json
import widgets/combobox { Option, SearchableSelect }
import ../../share/skill_names
import ../../share/syllabus { Skill }
import ../../src/drafting
import ./layout { Field, FormButtons, FormDialog }
import ./skill_fields { SkillChoiceField, SkillListField }

pub view RenameSkillDialog(course_id: Text, taught: [Skill], on.close) {
  <FormDialog title="Rename a skill" on.close={on.close()}>
    // allow(unchecked-edit): it's refused if an old name has been replaced in the meantime.
    <form
      on.submit={
        await Server.drafting.rename_skill(course_id, form)
        on.close()
      }
    >
      <p class="muted">
        "Every lesson that teaches it gets the new name. Whoever has covered it keeps their credit."
      </p>
      <OneSkillField taught={taught}/>
      <Field label="New name" name="name" required autocomplete="off"/>
      <FormButtons accept="Rename" on.cancel={on.close()}/>
    </form>
  </FormDialog>
}

pub view SplitSkillDialog(course_id: Text, taught: [Skill], initial: Skill? = none, on.close) {
  var parts = List<Text>()

  <FormDialog title="Split a skill" on.close={on.close()}>
    // allow(unchecked-edit): it's refused if an old name has been replaced in the meantime.
    <form
      on.submit={
        await Server.drafting.split_skill(course_id, form)
        on.close()
      }
    >
      <p class="muted">
        "Every lesson that teaches it gets all of its parts. Whoever has covered it has covered each one."
      </p>
      <OneSkillField taught={taught} initial={initial}/>
      <SkillListField
        id="parts"
        label="Its parts"
        name="parts"
        form-json
        form-value={json.encode(@parts)}
        autofocus={initial is not none}
        names={@parts}
        no_options="Press Enter to add this part"
        on.change={@parts = value}
      >
        "Type 2 to 10 new names."
      </SkillListField>
      <FormButtons accept="Split" on.cancel={on.close()}/>
    </form>
  </FormDialog>
}

pub view CombineSkillsDialog(course_id: Text, taught: [Skill], on.close) {
  var parts = List<Text>()

  <FormDialog title="Combine skills" on.close={on.close()}>
    // allow(unchecked-edit): it's refused if an old name has been replaced in the meantime.
    <form
      on.submit={
        await Server.drafting.combine_skills(course_id, form)
        on.close()
      }
    >
      <p class="muted">
        "Only someone who has covered them all has covered the new skill. Each lesson has to teach all of them or none."
      </p>
      <SkillChoiceField
        id="parts"
        label="Skills to combine"
        name="parts"
        form-json
        form-value={json.encode(@parts)}
        autofocus
        names={@parts}
        known={taught}
        no_options="The draft has no such skill"
        on.change={@parts = value}
      >
        "Choose 2 to 10."
      </SkillChoiceField>
      <Field label="New name" name="name" required autocomplete="off"/>
      <FormButtons accept="Combine" on.cancel={on.close()}/>
    </form>
  </FormDialog>
}

view OneSkillField(taught: [Skill], initial: Skill? = none) {
  var search = ""

  <div class="skills-field">
    <label for="skill">"Skill"</label>
    <SearchableSelect
      id="skill"
      name="skill"
      required
      autofocus={initial is none}
      no_options="The draft has no such skill"
      initial={initial.map(skill => option_for(skill))}
      options={skill_names.search(@search.trim(), taught).map(skill => option_for(skill))}
      on.search={@search = value}
    />
  </div>
}

fn option_for(name: Str) -> Option { Option { value: name, label: name } }
