// reservoir DAMS INFLOWS SCHEDULE [--limits FILE]...
//
// Reads the planner's files, runs the chain and prints the report. Only this module uses ports.
import cli
import io
import system
import ./chain { Run }
import ./chain_file
import ./limits_file
import ./plan_file
import ./problem { Problem }
import ./report { Format }

// Tests a release schedule on a chain of dams. Exits with 1 if a rule couldn't be kept.
data Options {
  dams: cli.File,          // JSON: the dams, from upstream to downstream
  inflows: cli.File,       // CSV: step, "NAME inflow" for each dam, and any "NAME withdrawal"
  schedule: cli.File,      // CSV: step, "NAME turbine" for each dam, and "NAME spill" if it spills
  limits: List<cli.File>,  // CSV: dam,limit,from,to,value, for limits that change during the run
  format: Format = :full,  // what to print
}

Options is cli.Cli {
  dams as "DAMS",
  inflows as "INFLOWS",
  schedule as "SCHEDULE",
  limits as "--limits FILE",
  format as "--format"
}

const rule_failed: u8 = 1
const bad_input: u8 = 2
const output_lost: u8 = 3

fn load<T: Owned>(file: cli.File, parse: fn(Str) -> T fails Problem) -> T {
  text = io.read_text(file.path()) catch e { fail Problem { message: "{e.unquoted()}" } }
  parse(text) catch problem { fail Problem { message: "{file.text()}: {problem.message}" } }
}

fn run_files(options: Options) -> Run {
  var dams = load(options.dams, text => chain_file.parse(text))
  for file in options.limits { load(file, text => limits_file.add_rows(text, edit dams)) }
  inflows = load(options.inflows, text => plan_file.parse_inflows(text, dams))
  schedule = load(options.schedule, text => plan_file.parse_schedule(text, dams))
  chain.run_all(plan_file.combine(dams, inflows, schedule), inflows.step_count)
}

fn main() -> u8 {
  options = cli.read<Options>("reservoir") catch e { return cli.report(e) }
  run = run_files(options) catch problem {
    return io.report(bad_input, "reservoir: {system.unquoted_line(problem.message)}")
  }

  io.write_stdout(report.text(run, options.format)) catch e {
    return io.report(output_lost, "reservoir: the report is incomplete: {e}")
  }

  if run.has_failure() { rule_failed } else { 0 }
}
