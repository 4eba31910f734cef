// Generated chains go through the whole command. The report has to agree with the slow model, and
// be the same however the files are written.
import csv
import random
import server/scenarios
import ./main { run_tool }
import ./model
import ./model_report { unrounded }
import ./planner_files { Files, limits_csv }
import ./small_chains { SmallChain, Width }

fn words(line: Str) -> List<Text> { line.words().map(word => "{word}") }

test "a generated chain's files are accepted, and its water is accounted for" (small: SmallChain)
    with scenarios {
  result = run_tool(small.files(), "--format summary")
  expect result.stderr == ""
  expect result.stdout.lines().any(line => words(line) == ["unaccounted", "for", "0.000"])
}

test "the CSV agrees with a model that tries every release" (small: SmallChain) with scenarios {
  run = model.run(small)
  result = run_tool(small.files(), "--format csv")
  expect (result.exit_code, result.stderr) == (model_report.exit_code(run), "")

  var reader = csv.named_reader(result.stdout, ',')
  for expected in model_report.csv_rows(small, run) {
    expect reader.next()
    expect unrounded(reader.row, expected) == expected
  }

  expect not reader.next()
}

test "the report and the summary agree with the model" (small: SmallChain, is_full: Bool)
    with scenarios {
  run = model.run(small)
  expected = if is_full {
    model_report.full_lines(small, run)
  } else {
    model_report.summary_lines(small, run)
  }

  result = run_tool(small.files(), if is_full { "--format full" } else { "--format summary" })
  expect (result.exit_code, result.stderr) == (model_report.exit_code(run), "")

  printed = result.stdout.lines().filter(line => not line.is_empty())
  expect printed.size == expected.size
  for at, line in expected {
    expect unrounded(words(printed[at]), words(line)) == words(line)
  }
}

test "splitting forbidden ranges changes no answer" (small: SmallChain, cut: Width) with scenarios {
  whole = run_tool(small.files())
  expect whole.stderr == ""
  expect run_tool(Files { ..small.files(), dams: small.dams_file(cut) }) == whole
}

test "reordering or repeating rows changes no answer" (small: SmallChain, seed: u32)
    with scenarios {
  var rng = random.new(seed), rows = small.limit_lines()
  for row in small.limit_lines() { rows.grow_by(rng.below(3), row) }
  rng.shuffle(edit rows)

  first = run_tool(small.files())
  expect first.stderr == ""
  expect run_tool(Files { ..small.files(), limits: limits_csv(rows) }) == first
}

type FileCount = Int where 1 <= it <= 5

test "dividing the rows among files, in any order, changes no answer" (
  small: SmallChain,
  file_count: FileCount,
  seed: u32,
) with scenarios {
  var rng = random.new(seed), rows = small.limit_lines()
  var parts = List.filled(file_count, List<Text>())
  rng.shuffle(edit rows)
  for row in rows { parts[rng.below(file_count)].push(row) }
  others = List.filled_by(file_count, at => ("part{at}.csv", limits_csv(parts[at])))
  options = others.map(((name, _)) => "--limits {name}").join(" ")

  whole = run_tool(small.files())
  expect whole.stderr == ""
  expect run_tool(Files { ..small.files(), limits: none, others }, options) == whole
}
