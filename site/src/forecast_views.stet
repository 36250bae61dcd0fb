// What publishing the draft would mean for each learner.
import fields
import extra/data_table { column }
import ../../src/cohort { Forecast }
import ./comparison_dialog { LearnerButton }
import ./progress_views { ProgressFigures, ProgressKey }
import ./syllabus_views { study_time }

table Outcome    | heading: Str {
  more_to_study  | "More to study"
  less_to_study  | "Less to study"
  no_change      | "No change"
  finishes       | "Would finish"
  stays_finished | "Stay finished"
}

fn added_minutes(forecast: Forecast) -> Int {
  forecast.drafted.minutes_left - forecast.current.minutes_left
}

fn outcome_of(forecast: Forecast) -> Outcome {
  if forecast.current.finish is not none { return :stays_finished }
  if forecast.drafted.finish is not none { return :finishes }
  added = added_minutes(forecast)
  if added > 0 { :more_to_study } else if added < 0 { :less_to_study } else { :no_change }
}

pub fn would_finish(forecast: Forecast) -> Bool { outcome_of(forecast) is :finishes }

pub view OutcomeCounts(forecasts: [Forecast]) {
  <dl class="stats">
    for outcome in Outcome.all {
      <div>
        <dt>{outcome.heading}</dt>
        <dd>"{forecasts.count(forecast => outcome_of(forecast) == outcome)}"</dd>
      </div>
    }
  </dl>
}

// What the table sorts and searches by. The numbers are minutes.
data ForecastRow { id: Text, name: Text, current: Int, drafted: Int, added: Int }

ForecastRow is fields.Fields

fn row_for(forecast: Forecast) -> ForecastRow {
  Forecast { id, name, current, drafted } = forecast
  ForecastRow {
    id,
    name,
    current: current.minutes_left,
    drafted: drafted.minutes_left,
    added: added_minutes(forecast),
  }
}

// Those who would be set back the most come first.
pub view ForecastTable(forecasts: [Forecast], drafted_number: Int, on.open: Text) {
  live by_id = Map.of(forecasts, forecast => (forecast.id, forecast))
  live columns = [
    column("name", "Learner"),
    column("current", "Now, in edition {drafted_number - 1}", searchable: false),
    column("drafted", "In edition {drafted_number}", searchable: false),
    column("added", "Change", searchable: false),
  ]
  live table =
    data_table.table(forecasts.map(row_for), row => row.id, @columns, default_sort: "-added,name")

  <div class="table-tools">
    <div><data_table.Search table={@table} label="Find a learner"/></div>
    <ProgressKey/>
  </div>
  <data_table.Table table={@table} label="Each learner under both editions">
    view cell(row, field) {
      forecast = @by_id.get(row.id) else return
      match field {
        "name" => <LearnerButton name={forecast.name} on.click={on.open(forecast.id)}/>
        "current" => <ProgressFigures progress={forecast.current}/>
        "drafted" => <ProgressFigures progress={forecast.drafted}/>
        else => <OutcomeBadge forecast={forecast}/>
      }
    }
  </data_table.Table>
  <data_table.Footer table={@table}/>
}

view OutcomeBadge(forecast: Forecast) {
  difference = study_time(added_minutes(forecast).abs())

  match outcome_of(forecast) {
    :more_to_study => <span class="badge warning">"{difference} more"</span>
    :less_to_study => <span class="badge primary">"{difference} less"</span>
    :no_change => <span class="badge">"No change"</span>
    :finishes => <span class="badge success">"Would finish"</span>
    :stays_finished => <span class="badge success">"Stays finished"</span>
  }
}
