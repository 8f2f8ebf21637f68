import cli
import io
import system
import ./report { Report }
import ./search
import ./shortfall
import ./survey { Survey }

type PlanCount = Int where it >= 1

// Arranges a toilet, a basin and a shower so that a wheelchair can reach each, with little new
// pipe.
data Options {
  survey: cli.File,      // a JSON file of the room and the resident's needs
  plans: PlanCount = 3,  // draw at most N plans
}

Options is cli.Cli { survey as "SURVEY", plans as "-n --plans" }

const nothing_fits: u8 = 1
const bad_input: u8 = 2
const output_lost: u8 = 3

fn complain(exit_code: u8, message: Str) -> u8 {
  io.report(exit_code, "bathfit: {system.unquoted_line(message)}")
}

fn main() -> u8 {
  options = cli.read<Options>("bathfit") catch e { return cli.report(e) }
  text = io.read_text(options.survey.path()) catch e { return complain(bad_input, "{e}") }
  survey = Survey.read(text) catch e { return complain(bad_input, e.message) }

  plans = search.best_plans(survey, options.plans)
  report = if plans.is_empty() {
    Report.of_shortfall(shortfall.closest_attempt(survey))
  } else {
    Report.of_plans(plans)
  }

  io.with_stdout(print => print(report.text())) catch e {
    return complain(output_lost, "the output is incomplete: {e}")
  }

  if plans.is_empty() { nothing_fits } else { 0 }
}
