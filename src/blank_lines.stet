// The CSV library only skips lines that are empty, but a planner can't see spaces or tabs on one.

const padding = ascii_set(" \t")

// Empties each line that has only spaces and tabs, unless it's inside a quoted cell. Every line
// keeps its ending, and so its number.
pub fn emptied(text: Str) -> Text {
  body = text.trim_prefix("\u{feff}")
  var kept: Text = text[..text.size - body.size], is_in_quotes = false
  for at, line in body.split('\n').list() {
    if at > 0 { kept.push('\n') }
    rest = line.trim_chars(padding)
    is_blank = rest == "" or (rest == "\r" and line.ends_with("\r"))
    kept.add(if is_blank and not is_in_quotes { rest } else { line })
    if line.count("\"") % 2 == 1 { is_in_quotes = not is_in_quotes }
  }

  kept
}
