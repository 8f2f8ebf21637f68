import cli
import io
import system
import ./removal
import ./report { Report }
import ./search
import ./shortfall
import ./survey { Survey }
import ./svg

// What's offered as a plan is for the room and the needs that were read, so a closest attempt is
// never passed off as one. Its door opens in a way that the survey accepts.
claim before Report.of_plans(offered) {
  any Survey.read(_) returned survey {
    every plan in offered {
      removal.is_for_room_of(survey, plan)
        and plan.needs == survey.needs
        and survey.swings.has(plan.layout.swing)
    }
  }
}

// A closest attempt is for that room too, so it takes out only removable obstacles.
claim before Report.of_shortfall(_, found) {
  any Survey.read(_) returned survey {
    if found.closest is some(attempt) { removal.is_for_room_of(survey, attempt.plan) }
  }
}

type PlanCount = Int where it >= 1

// Arranges a toilet, a basin and a shower so that a wheelchair can reach each, with little new
// pipe.
data Options {
  survey: cli.File,      // a JSON file of the room and the resident's needs
  plans: PlanCount = 3,  // draw at most N plans
  svg: cli.File?,        // also save the drawings to scale, as an SVG picture
}

Options is cli.Cli {
  survey as "SURVEY", plans as "-n --plans", svg as "--svg FILE"
}

const nothing_fits: u8 = 1
const bad_input: u8 = 2
const output_lost: u8 = 3

fn complain(exit_code: u8, message: Str) -> u8 {
  io.report(exit_code, "bathfit: {system.unquoted_line(message)}")
}

fn main() -> u8 {
  options = cli.read<Options>("bathfit") catch e { return cli.report(e) }
  text = io.read_text(options.survey.path()) catch e { return complain(bad_input, "{e}") }
  survey = Survey.read(text) catch e { return complain(bad_input, e.message) }
  picture = options.svg?.path()
  if picture is some(path) {
    is_input = io.is_same_file(path, options.survey.path()) catch e {
      return complain(bad_input, "{e}")
    }

    if is_input {
      return complain(bad_input, "--svg would overwrite the survey")
    }
  }

  plans = search.best_plans(survey, options.plans)
  report = if plans.is_empty() {
    Report.of_shortfall(survey, shortfall.investigate(survey))
  } else {
    Report.of_plans(plans)
  }

  if picture is some(path) {
    io.save_or_print(path, add => add(svg.draw(report))) catch e {
      return complain(output_lost, "{e}")
    }
  }

  io.with_stdout(print => print(report.text())) catch e {
    return complain(output_lost, "the output is incomplete: {e}")
  }

  if plans.is_empty() { nothing_fits } else { 0 }
}
