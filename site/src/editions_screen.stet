// A course's published editions, and what each one changed.
import locale
import widgets/toasts
import ../../share/syllabus { Lesson }
import ../../src/drafting
import ../../src/publishing
import ./edition_map { EditionMap }
import ./studio { Studio }
import ./syllabus_views { ChangeList, LessonList, count_and_time }

view EditionsScreen(id: Text, through: Int?) at "/teach/{id}/editions" in Studio {
  live history = await Server.publishing.history(id, through)
  live editions = @history.editions

  if @editions.is_empty() {
    <p class="empty">"Each edition that you publish is kept here."</p>
  }
  if through is not none { <p><a href="/teach/{id}/editions">"Latest editions"</a></p> }
  for edition in @editions.reversed() {
    earlier = @editions.first_where(it => it.number == edition.number - 1) else @history.previous
    <section class="stack edition">
      <hgroup>
        <h2>"Edition {edition.number}"</h2>
        <p>
          "Published {locale.moment_date(edition.published_at)} · {count_and_time(edition.lessons)}"
        </p>
      </hgroup>
      if not edition.note.is_blank() { <p class="notes">"“{edition.note}”"</p> }
      if earlier is some(previous) {
        <ChangeList changes={edition.changes}/>
        <EditionMap
          before={previous.lessons}
          changes={edition.changes}
          after={edition.lessons}
          number={edition.number}
        >
          view control(lesson) {
            <AddToDraft course_id={id} number={edition.number} lesson={lesson}/>
          }
        </EditionMap>
      } else {
        <LessonList lessons={edition.lessons}>
          view control(lesson) {
            <AddToDraft course_id={id} number={edition.number} lesson={lesson}/>
          }
        </LessonList>
      }
    </section>
  }
  if @history.previous is some(previous) {
    <p><a href="/teach/{id}/editions?through={previous.number}">"Earlier editions"</a></p>
  }
}

view AddToDraft(course_id: Text, number: Int, lesson: Lesson) {
  <button
    class="small"
    aria-label="Add to draft: {lesson.title}, edition {number}"
    on.click={
      skills = await Server.drafting.bring_back_lesson(course_id, number, lesson.id)
      names = locale.list(skills.map(skill => "“{skill}”"))
      toasts.show(
        "Added “{lesson.title}” to the draft. It teaches {names}.",
        kind: :success,
        duration: 5s + 1s * skills.size,  // so that there's time to read them all
      )
    }
  >
    "Add to draft"
  </button>
}
