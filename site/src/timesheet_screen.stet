// All the time that's logged on a project.
import fields
import locale
import time
import extra/data_table { DataTable }
import ../../share/hours { Hours, in_hours }
import ../../src/work { LoggedTime }
import ./project_layout { ProjectLayout }

data Row {
  id: Text,
  day: time.Date,
  person: Text,
  task_id: Text,
  task_title: Text,
  note: Text,
  hours: Hours,
  is_unfunded: Bool,
}

Row is fields.Fields

fn Row.new(logged: LoggedTime) -> Row {
  LoggedTime { id, day, person, task_id, task_title, note, hours, is_unfunded, .. } = logged
  Row { id, day, person, task_id, task_title, note, hours, is_unfunded }
}

fn totals_of(rows: [Row]) -> Text {
  spent = rows.sum(row => if row.is_unfunded { 0.0 } else { row.hours })
  unfunded = rows.sum(row => if row.is_unfunded { row.hours } else { 0.0 })
  if unfunded == 0.0 { return in_hours(spent) }
  "{in_hours(spent)} spent, and {in_hours(unfunded)} unfunded"
}

view TimesheetScreen(project_id: Text) at "/projects/{project_id}/timesheet" in ProjectLayout {
  live entries = await Server.work.timesheet(project_id)
  live rows = @entries.map(it => Row(it))
  live columns = [
    data_table.column("task_title", "Task", filter: true, cell_class: "wrap"),
    data_table.column("day", "Day"),
    data_table.column("person", "Person", filter: true),
    data_table.column("note", "Note", sortable: false, cell_class: "wrap"),
    data_table.column("hours", "Hours", cell_class: "card-top"),
  ]
  live table = data_table.table(@rows, row => row.id, @columns)

  <DataTable table={@table} label="Timesheet" empty="No time has been logged yet.">
    view cell(row, field) {
      match field {
        "task_title" => <a class="row-link" href="/projects/{project_id}/board/{row.task_id}">
          {row.task_title}
        </a>
        "day" => "{locale.date(row.day)}"
        "hours" if row.is_unfunded => {
          <span class="badge danger">"Unfunded"</span>
          " {@table.cell_text(row, field)}"
        }
        else => "{@table.cell_text(row, field)}"
      }
    }
    view buttons() {
      <strong class="sum">"Total: {totals_of(@table.matching_rows())}"</strong>
    }
  </DataTable>
}
