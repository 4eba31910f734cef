// Runs the real main on a simulated machine, and tests its exit codes.
//
// To add a test of the whole command, write its files with planner_files.tests, pass them to
// `run_tool`, and put it in one of these:
// - worked/ has whole reports for chosen inputs, in a file for each subject.
// - refusals.tests has input that's refused, with its message.
// - generated_chains.tests has small generated chains, which are compared with a slow model.
// - generated_input.tests has generated files that are oddly laid out, damaged or extreme.
import server/scenarios { CommandResult, run_command, start_command }
import ./planner_files { Files }
import ./samples { two_dam_files }

// Gives the scene a machine with these files on it, for a test that writes its own command line.
fn with_files(files: Files, scene: fn()) {
  var named: List<(Text, Text)> = [
    ("dams.json", files.dams),
    ("in.csv", files.inflows),
    ("plan.csv", files.schedule),
  ]
  if files.limits is some(text) { named.push(("limits.csv", text)) }
  named.extend(files.others)
  scenarios.run(
    main,
    autostart: false,
    files: named.map(((name, text)) => (name, text.bytes)),
    scene,
  )
}

// Runs the command once on these files, with `--limits limits.csv` if they have limits.
pub fn run_tool(files: Files, options: Str = "") -> CommandResult {
  limits = if files.limits is none { "" } else { "--limits limits.csv" }
  var result: CommandResult? = none
  with_files(files, () => {
    result = run_command("dams.json in.csv plan.csv {limits} {options}")
  })

  result else panic("the scene ran")
}

test "a run that keeps every rule exits with 0, even if it departs from the schedule"
    with scenarios {
  inflows = two_dam_files.inflows.replace(",0\n", ",9\n")
  result = run_tool(Files { ..two_dam_files, inflows })
  expect result.exit_code == 0
  expect result.stdout.ends_with(
    "1 of 6 releases departed from the schedule. Every rule was kept.\n"
  )
}

test "bad input exits with 2, and names the file" with scenarios {
  with_files(two_dam_files, () => {
    expect run_command("x in.csv plan.csv")
      == CommandResult { exit_code: 2, stderr: "reservoir: x: no such file or folder\n" }
    expect run_command("dams.json plan.csv in.csv") == CommandResult {
      exit_code: 2,
      stderr: "reservoir: plan.csv: there's no column \"Upper inflow\"\n",
    }

    expect run_command("dams.json").exit_code == 2
  })
}

test "a report that can't be written exits with 3" with scenarios {
  with_files(two_dam_files, () => {
    process = start_command("dams.json in.csv plan.csv")
    process.close_output()
    expect process.wait_for_exit(1m) == 3
  })
}
