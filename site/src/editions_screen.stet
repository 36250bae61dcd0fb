// A course's published editions, and what each one changed.
import locale
import ../../src/publishing
import ./edition_map { EditionMap }
import ./parts { ChangeList, LessonList, size_of }
import ./studio { Studio }

view EditionsScreen(id: Text, through: Int?) at "/teach/{id}/editions" in Studio {
  live history = await Server.publishing.history(id, through)
  live editions = @history.editions

  if @editions.is_empty() {
    <p class="empty">"Each edition that you publish is kept here."</p>
  }
  if through is not none { <p><a href="/teach/{id}/editions">"Latest editions"</a></p> }
  for edition in @editions.reversed() {
    earlier = @editions.first_where(it => it.number == edition.number - 1) else @history.previous
    <section class="stack edition">
      <hgroup>
        <h2>"Edition {edition.number}"</h2>
        <p>"Published {locale.moment_date(edition.published_at)} · {size_of(edition.lessons)}"</p>
      </hgroup>
      if not edition.note.is_blank() { <p class="notes">"“{edition.note}”"</p> }
      if earlier is some(previous) {
        <ChangeList changes={edition.changes}/>
        <EditionMap
          before={previous.lessons}
          changes={edition.changes}
          after={edition.lessons}
          number={edition.number}
        />
      } else {
        <LessonList lessons={edition.lessons}/>
      }
    </section>
  }
  if @history.previous is some(previous) {
    <p><a href="/teach/{id}/editions?through={previous.number}">"Earlier editions"</a></p>
  }
}
