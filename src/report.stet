// Puts together what the command prints.
import ./chain { Run }
import ./departures
import ./step_table
import ./summary

pub type Format = full | summary | csv

pub fn text(run: Run, format: Format) -> Text {
  match format {
    :full => full_text(run)
    :summary => summary.text(run)
    :csv => step_table.csv_text(run)
  }
}

// The summary comes last, where it stays on the screen after a long run.
fn full_text(run: Run) -> Text {
  var sections = step_table.dam_tables(run)
  if departures.text(run) is some(section) { sections.push(section) }
  sections.push(summary.text(run))
  sections.join("\n")
}
