// allocate REGIONS RATES TARGETS [--confidence PERCENT] [--budget AMOUNT] [--min-villages N]
import cli
import io
import system
import ./allocation
import ./budget
import ./input
import ./precision { Confidence }
import ./report
import ./sheet { Mistake }
import ./survey { Price, Survey, VillageCount, absolute_min_villages }

// Finds an inexpensive number of villages and households to survey in each region, while meeting
// limits on the margins of error. Each file is a CSV with the columns that are listed here.
data Options {
  regions: cli.File,  // region,villages,households,village_cost,household_cost,nonresponse
  rates: cli.File,  // indicator,region,rate,icc
  targets: cli.File,  // indicator,region,margin, and optionally firm (yes or no)
  confidence: Confidence = 95,  // the confidence level of the margins
  budget: Budget?,  // widen or tighten the limits that aren't firm, to fit this amount
  min_villages: MinVillages = default_minimum,  // the least number of villages in each region
}

Options is cli.Cli {
  regions as "REGIONS",
  rates as "RATES",
  targets as "TARGETS",
  confidence as "--confidence PERCENT",
  budget as "--budget AMOUNT",
  min_villages as "--min-villages N"
}

type Budget { amount: Price }

Budget is Shown {
  fn text(self) -> Text { @amount.text() }
}

Budget is FromText {
  misfit = "must be an amount above 0 and up to a trillion, with at most two decimals"

  fn read(text: Str) -> Budget? {
    amount = try sheet.read_price(text)
    if amount > 0 { Budget { amount } } else { none }
  }
}

type MinVillages { count: VillageCount }

const default_minimum = MinVillages { count: absolute_min_villages }

MinVillages is Shown {
  fn text(self) -> Text { @count.with_commas() }
}

MinVillages is FromText {
  misfit = "must be a whole number from 2 to a billion"

  fn read(text: Str) -> MinVillages? {
    MinVillages { count: try VillageCount.of(try sheet.read_count(text)) }
  }
}

const refused: u8 = 1
const bad_input: u8 = 2
const lost_output: u8 = 3

type BadFile { message: Text }

fn load<T: Owned>(file: cli.File, parse: fn(Str) -> T fails Mistake) -> T {
  text = io.read_text(file.path()) catch e { fail BadFile { message: e.unquoted() } }
  parse(text) catch e { fail BadFile { message: "{file.text()}: {e}" } }
}

fn load_survey(options: Options) -> Survey {
  claim if succeeds {
    identical(result.z_score, precision.z_score(options.confidence))
      and result.min_villages == options.min_villages.count
  }

  regions = load(options.regions, text => input.read_regions(text))
  indicators = load(options.rates, text => input.read_rates(text, regions))
  targets = load(options.targets, text => input.read_targets(text, regions, indicators))
  Survey {
    regions,
    indicators,
    targets,
    z_score: precision.z_score(options.confidence),
    min_villages: options.min_villages.count,
  }
}

fn main() -> u8 {
  // `--help` ends the program in `cli.read`, so these claims don't cover it.
  // Success means that all of the report was written, for the planner's plan, and nothing else was.
  claim if result == 0 {
    any load_survey(asked) returned survey {
      if asked.budget is some(given) {
        any budget.fit(planned, _, available) returned fitted {
          any report.fitted_plan(described, stated, shown, level) returned text {
            identical(planned, survey)
              and identical(described, survey)
              and identical(shown, fitted)
              and available == given.amount.units
              and stated == available
              and level == asked.confidence
              and io.printed() == text.bytes + "\n".bytes
          }
        }
      } else {
        any allocation.allocate(planned) returned found {
          any report.plan(described, shown, level) returned text {
            identical(planned, survey)
              and identical(described, survey)
              and identical(shown, found)
              and level == asked.confidence
              and io.printed() == text.bytes + "\n".bytes
          }
        }
      }
    }
  }

  // A saved report lacks nothing, since no note about it goes to standard error.
  claim if result == 0 { io.print_error never called }

  // A refusal never comes with a plan, or looks like success.
  claim if report.refusal called { result == refused and io.printed() == "".bytes }
  claim if report.shortfall called { result == refused and io.printed() == "".bytes }

  // Every survey that's read is planned, and if the planner refuses it, the user is told why.
  claim after load_survey(_) returned _ { allocation.allocate called }
  claim after allocation.allocate(planned) failed allocation.Unreachable(missed) {
    any report.refusal(described, named) returned text {
      identical(described, planned) and identical(named, missed) and io.print_error(text) called
    }
  }

  claim after budget.fit(planned, _, _) failed budget.TooSmall(too_small) {
    any report.shortfall(described, named) returned text {
      identical(described, planned) and named == too_small and io.print_error(text) called
    }
  }

  options = cli.read<Options>("allocate") catch e { return cli.report(e) }
  survey = load_survey(options) catch e {
    return io.report(bad_input, "allocate: {system.unquoted_line(e.message)}")
  }

  found = allocation.allocate(survey) catch unreachable {
    io.print_error(report.refusal(survey, unreachable))
    return refused
  }

  text = if options.budget is some(given) {
    available = i128(given.amount.units)
    fitted = budget.fit(survey, found, available) catch too_small {
      io.print_error(report.shortfall(survey, too_small))
      return refused
    }

    report.fitted_plan(survey, available, fitted, options.confidence)
  } else {
    report.plan(survey, found, options.confidence)
  }

  io.with_stdout(add => add("{text}\n")) catch e {
    return io.report(lost_output, "allocate: the output is incomplete: {e}")
  }

  0
}
