// What the report's tables share: which columns or lines they show, and how they're lined up.
import unicode { Align }
import ./chain { Run }

// Returns those of a table's columns or lines that this run shows. The one for withdrawn water is
// left out unless the inflows have a withdrawal column.
pub fn shown<T: Equal + Copy>(run: Run, all: [T], withdrawn: T) -> List<T> {
  all.filter(item => run.has_withdrawals or item != withdrawn)
}

// Lines up rows whose first `label_count` cells are words, and whose others are numbers.
pub fn format_table(rows: [List<Text>], label_count: Int) -> Text {
  alignments =
    List.filled_by(rows[0].size, at => if at < label_count { Align.left } else { Align.right })
  unicode.format_table(rows, alignments)
}
