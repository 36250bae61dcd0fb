// The courses that someone has written.
import icons { Icon }
import router
import ../../src/courses { OwnCourse }
import ./layout { Field, FormButtons, FormDialog, Shell }
import ./studio { EditionBadge }

view TeachScreen() at "/teach" in Shell {
  live own_courses = await Server.courses.mine()
  var is_adding = false

  <title>"Teach"</title>
  <header>
    <hgroup>
      <h1>"Teach"</h1>
      <p>"Reorganize a course while it runs. Your learners keep what they've covered."</p>
    </hgroup>
    <button class="primary" on.click={@is_adding = true}>
      <Icon name={icons.plus}/>"New course"
    </button>
  </header>
  if @own_courses.is_empty() {
    <div class="empty">
      <Icon name={icons.pencil_ruler}/>
      <h2>"You haven't written a course yet"</h2>
      <p>"Start one, and list its lessons. Nobody else sees it until you publish."</p>
    </div>
  }
  <ul class="course-cards">
    for course in @own_courses { <OwnCourseCard course={course}/> }
  </ul>
  if @is_adding { <NewCourseDialog on.close={@is_adding = false}/> }
}

view OwnCourseCard(course: OwnCourse) {
  address: Href = if course.edition == 0 {
    "/teach/{course.id}/draft"
  } else {
    "/teach/{course.id}"
  }

  <li class="card course-card">
    <h3><a href={address}>{course.details.title}</a></h3>
    <p class="muted summary">{course.details.summary}</p>
    <div class="row">
      <EditionBadge number={course.edition}/>
      <span class="end">{course.learners.with_noun("learner", "learners")}</span>
    </div>
  </li>
}

view NewCourseDialog(on.close) {
  <FormDialog title="Start a course" on.close={on.close()}>
    <form
      on.submit={
        id = await Server.courses.create(form)
        router.push("/teach/{id}/draft")
      }
    >
      <Field label="Title" name="title" required autocomplete="off" autofocus/>
      <div><label>"Summary" <textarea name="summary" rows="3"></textarea></label></div>
      <FormButtons accept="Create course" on.cancel={on.close()}/>
    </form>
  </FormDialog>
}
