// How far each of a course's learners has come.
import fields
import icons { Icon }
import locale
import extra/data_table { column }
import widgets/relative_time { RelativeTime }
import ../../src/cohort { EnrolledLearner }
import ./comparison_dialog { ComparisonDialog, LearnerButton }
import ./progress_views { ProgressFigures, ProgressKey }
import ./studio { Studio }

// What the table sorts and searches by.
data LearnerRow {
  id: Text,
  name: Text,
  minutes_left: Int,
  last_active: Moment?,
  finished_at: Moment?,
}

LearnerRow is fields.Fields

fn row_for(learner: EnrolledLearner) -> LearnerRow {
  EnrolledLearner { id, name, progress, last_active } = learner
  LearnerRow {
    id,
    name,
    minutes_left: progress.minutes_left,
    last_active,
    finished_at: progress.finish?.at,
  }
}

view LearnersScreen(id: Text, edit learner: Text = "") at "/teach/{id}" in Studio {
  live learners = await Server.cohort.members(id)
  live finished = @learners.count(it => it.progress.finish is not none)
  live not_started = @learners.count(it => it.last_active is none)

  if @learners.is_empty() {
    <div class="empty">
      <Icon name={icons.users}/>
      <h2>"Nobody has enrolled yet"</h2>
      <p>"Once a course is published, everyone who signs in finds it on their first screen."</p>
    </div>
  } else {
    <dl class="stats">
      <div><dt>"Enrolled"</dt><dd>"{@learners.size}"</dd></div>
      <div><dt>"Not started"</dt><dd>"{@not_started}"</dd></div>
      <div><dt>"Studying"</dt><dd>"{@learners.size - @not_started - @finished}"</dd></div>
      <div><dt>"Finished"</dt><dd>"{@finished}"</dd></div>
    </dl>
    <LearnerTable learners={@learners} on.open={@learner = value}/>
  }
  if @learners.first_where(it => it.id == @learner) is some(chosen) {
    <ComparisonDialog
      course_id={id}
      learner_id={chosen.id}
      name={chosen.name}
      on.close={@learner = ""}
    />
  }
}

view LearnerTable(learners: [EnrolledLearner], on.open: Text) {
  live by_id = Map.of(learners, learner => (learner.id, learner))
  live columns = [
    column("name", "Learner"),
    column("minutes_left", "Time left", searchable: false),
    column("last_active", "Last checked off", searchable: false),
    column("finished_at", "Finished", searchable: false),
  ]
  live table =
    data_table.table(learners.map(row_for), row => row.id, @columns, default_sort: "name")

  <div class="table-tools">
    <div><data_table.Search table={@table} label="Find a learner"/></div>
    <ProgressKey/>
  </div>
  <data_table.Table table={@table} label="Learners">
    view cell(row, field) {
      learner = @by_id.get(row.id) else return
      match field {
        "name" => <LearnerButton name={learner.name} on.click={on.open(learner.id)}/>
        "minutes_left" => <ProgressFigures progress={learner.progress}/>
        "last_active" => if learner.last_active is some(at) {
          <RelativeTime at={at} is_past={true}/>
        } else {
          "Nothing yet"
        }
        else => if learner.progress.finish is some(finish) {
          "Edition {finish.edition}, {locale.moment_date(finish.at)}"
        } else {
          "Not yet"
        }
      }
    }
  </data_table.Table>
  <data_table.Footer table={@table}/>
}
