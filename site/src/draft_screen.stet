// Where an author arranges the lessons of her course's next edition.
import calls
import icons { Icon }
import extra/sortable { Sortable }
import widgets/dialog
import widgets/menus { Menu, MenuItem }
import ../../share/syllabus { Lesson, Skill, is_unchanged, skills_of }
import ../../src/drafting { Outline, Workbench }
import ./lesson_forms { EditLessonDialog, NewLessonDialog }
import ./reshaping_forms { MergeLessonsDialog, SplitLessonDialog }
import ./skill_check { SkillCheck }
import ./skill_forms { CombineSkillsDialog, RenameSkillDialog, SplitSkillDialog }
import ./studio { Studio }
import ./syllabus_views { LessonSummary, count_and_time }

view DraftScreen(id: Text) at "/teach/{id}/draft" in Studio {
  live bench = await Server.drafting.workbench(id)
  live outline = @bench.outline
  var is_adding = false

  <div class="toolbar">
    <hgroup>
      <h2>"Draft of edition {@outline.number}"</h2>
      <p>"{count_and_time(@outline.lessons)} · Only you can see this"</p>
    </hgroup>
    if not is_unchanged(@outline.lessons, @outline.changes, @bench.current_lessons) {
      <DiscardButton outline={@outline}/>
      <a class="button" href="/teach/{id}/preview"><Icon name={icons.eye}/>"Preview and publish"</a>
    }
    if not @outline.lessons.is_empty() { <SkillsMenu outline={@outline}/> }
    <button class="primary" on.click={@is_adding = true}>
      <Icon name={icons.plus}/>"Add lesson"
    </button>
  </div>
  <div class="with-aside">
    <div>
      if @outline.lessons.is_empty() {
        <p class="empty">
          "Add a lesson, with the skills that it teaches and the minutes that it takes."
        </p>
      } else {
        <Lessons bench={@bench}/>
      }
    </div>
    <SkillCheck bench={@bench}/>
  </div>
  if @is_adding {
    <NewLessonDialog course_id={id} known={known_skills(@bench)} on.close={@is_adding = false}/>
  }
}

fn known_skills(bench: Workbench) -> List<Skill> {
  Set.of(bench.published_skills + skills_of(bench.outline.lessons)).into_list().sorted()
}

type SkillForm = renaming | splitting | combining

view SkillsMenu(outline: Outline) {
  live taught = skills_of(outline.lessons)
  var form_shown: SkillForm? = none

  <Menu>
    view label() { <Icon name={icons.tags}/>"Change skills" }
    <MenuItem on.click={@form_shown = :renaming}>
      <Icon name={icons.pencil}/>"Rename a skill…"
    </MenuItem>
    <MenuItem on.click={@form_shown = :splitting}>
      <Icon name={icons.split}/>"Split a skill…"
    </MenuItem>
    <MenuItem on.click={@form_shown = :combining}>
      <Icon name={icons.merge}/>"Combine skills…"
    </MenuItem>
  </Menu>
  if @form_shown is some(:renaming) {
    <RenameSkillDialog
      course_id={outline.course_id}
      taught={@taught}
      on.close={@form_shown = none}
    />
  } else if @form_shown is some(:splitting) {
    <SplitSkillDialog course_id={outline.course_id} taught={@taught} on.close={@form_shown = none}/>
  } else if @form_shown is some(:combining) {
    <CombineSkillsDialog
      course_id={outline.course_id}
      taught={@taught}
      on.close={@form_shown = none}
    />
  }
}

view Lessons(bench: Workbench) {
  live course_id = bench.outline.course_id

  // A lesson stays where it was dropped while the move is being saved.
  live lessons = {
    var arranged = copy bench.outline.lessons
    for call in Server.drafting.move_lesson.pending {
      from = arranged.find_where(lesson => lesson.id == call.args.id) else continue
      syllabus.move_lesson(edit arranged, from, call.args.next_id)
    }

    arranged
  }

  <Sortable
    class="draft-lessons"
    label="Lessons"
    items={@lessons}
    id={lesson => lesson.id}
    name={lesson => lesson.title}
    by_handle_only={true}
    on.move={Server.drafting.move_lesson(@course_id, value.id, value.before)}
  >
    view row(lesson) { <LessonRow lesson={lesson} bench={bench}/> }
  </Sortable>
}

view LessonRow(lesson: Lesson, bench: Workbench) {
  live published = bench.current_lessons.first_where(other => other.id == lesson.id)

  <LessonSummary lesson={lesson}>
    if bench.outline.number > 1 and @published != lesson {
      <span class="badge warning">
        if @published is none { "New" } else { "Edited" }
      </span>
    }
  </LessonSummary>
  <LessonMenu lesson={lesson} bench={bench}/>
}

type Revision = editing | splitting | splitting_skill | merging

view LessonMenu(lesson: Lesson, bench: Workbench) {
  live course_id = bench.outline.course_id
  live following = lesson_after(bench.outline.lessons, lesson.id)
  live decision = calls.deciding_on(lesson)
  var revision: Revision? = none

  action remove() {
    skip if running

    question = "Remove {lesson.title} from the draft?"
    if await dialog.confirm(question, accept: "Remove", is_destructive: true) {
      await Server.drafting.remove_lesson(@course_id, @decision.seen)
    }
  }

  <Menu class="ghost icon" aria-label="Change {lesson.title}">
    view label() { <Icon name={icons.ellipsis}/> }
    <MenuItem on.click={@revision = :editing}><Icon name={icons.pencil}/>"Edit…"</MenuItem>
    if lesson.skills.size > 1 {
      <MenuItem on.click={@revision = :splitting}>
        <Icon name={icons.split}/>"Split in two…"
      </MenuItem>
    } else {
      <MenuItem on.click={@revision = :splitting_skill}>
        <Icon name={icons.split}/>"Split its skill…"
      </MenuItem>
    }
    if @following is not none {
      <MenuItem on.click={@revision = :merging}>
        <Icon name={icons.merge}/>"Merge with the next…"
      </MenuItem>
    }
    <MenuItem on.click={remove()}><Icon name={icons.trash}/>"Remove…"</MenuItem>
  </Menu>
  if @revision is some(:editing) {
    <EditLessonDialog
      course_id={@course_id}
      lesson={lesson}
      known={known_skills(bench)}
      on.close={@revision = none}
    />
  } else if @revision is some(:splitting) {
    <SplitLessonDialog course_id={@course_id} lesson={lesson} on.close={@revision = none}/>
  } else if @revision is some(:splitting_skill) {
    <SplitSkillDialog
      course_id={@course_id}
      taught={skills_of(bench.outline.lessons)}
      initial={lesson.skills[0]}
      on.close={@revision = none}
    />
  } else if @revision is some(:merging) and @following is some(second) {
    <MergeLessonsDialog
      course_id={@course_id}
      first={lesson}
      second={second}
      on.close={@revision = none}
    />
  }
}

fn lesson_after(lessons: [Lesson], id: Str) -> Lesson? {
  at = try lessons.find_where(lesson => lesson.id == id)
  lessons.get(at + 1)
}

view DiscardButton(outline: Outline) {
  live decision = calls.deciding_on(outline)

  <button
    class="ghost"
    on.click={
      if await dialog.confirm(
        "Discard every change in this draft?",
        accept: "Discard",
        is_destructive: true,
      ) {
        await Server.drafting.discard(@decision.seen)
      }
    }
  >
    "Discard changes"
  </button>
}
