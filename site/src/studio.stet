// The frame around an author's screens for one course.
import calls
import editing { Draft }
import icons { Icon }
import router
import widgets/dialog
import widgets/tabs
import ../../src/courses { OwnCourse }
import ../../src/drafting { Outline }
import ./layout { Field, FormButtons, FormDialog, Shell }

table Section | label: Str {
  learners    | "Learners"
  draft       | "Draft"
  preview     | "Preview"
  editions    | "Editions"
}

pub view Studio(id: Text, children: view()) at "/teach/{id}" in Shell {
  live course = await Server.courses.one(id)
  live section = Section.from_name(router.segments().get(2) else "") else :learners
  var is_editing = false

  <title>{@course.details.title}</title>
  <header>
    <hgroup>
      <h1>{@course.details.title}</h1>
      <p>{@course.details.summary}</p>
    </hgroup>
    <div class="row">
      <EditionBadge number={@course.edition}/>
      <button class="ghost small" on.click={@is_editing = true}>
        <Icon name={icons.pencil}/>"Edit details"
      </button>
      if @course.edition == 0 {
        <DeleteCourse course={@course}/>
      } else {
        <a class="button ghost small" href="/courses/{id}">
          <Icon name={icons.graduation_cap}/>"Learner's view"
        </a>
      }
    </div>
  </header>
  <tabs.Tabs
    id="studio"
    aria-label="This course"
    items={Section.all}
    selected={@section}
    on.select={
      if value is :learners {
        router.push("/teach/{id}")
      } else {
        router.push("/teach/{id}/{value.name}")
      }
    }
  >
    view label(tab) { {tab.label} }
  </tabs.Tabs>
  <tabs.Panel id="studio" class="stack studio">children()</tabs.Panel>
  if @is_editing {
    <DetailsDialog course={@course} on.close={@is_editing = false}/>
  }
}

pub view EditionBadge(number: Int) {
  if number == 0 {
    <span class="badge">"Not published"</span>
  } else {
    <span class="badge success">"Edition {number} is live"</span>
  }
}

view DeleteCourse(course: OwnCourse) {
  live bench = Server.drafting.workbench(course.id)

  if @bench is some(bench) {
    <DeleteButton title={course.details.title} outline={bench.outline}/>
  }
}

view DeleteButton(title: Str, outline: Outline) {
  live decision = calls.deciding_on(outline)

  <button
    class="ghost small"
    on.click={
      if await dialog.confirm(
        "Delete {title}?",
        detail: "All of its draft goes with it.",
        accept: "Delete",
        is_destructive: true,
      ) {
        await Server.courses.delete(@decision.seen)
        router.replace("/teach")
      }
    }
  >
    <Icon name={icons.trash}/>
    "Delete course"
  </button>
}

view DetailsDialog(course: OwnCourse, on.close) {
  var draft = Draft.of(course.details)

  <FormDialog title="Course details" on.close={on.close()}>
    <form
      edits={edit @draft}
      key={course.id}
      on.submit={
        await Server.courses.update(course.id, form)
        on.close()
      }
    >
      <Field label="Title" value={edit @draft.title} required autofocus/>
      <div><label>"Summary" <textarea rows="3" value={edit @draft.summary}></textarea></label></div>
      <FormButtons accept="Save" on.cancel={on.close()}/>
    </form>
  </FormDialog>
}
