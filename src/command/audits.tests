// These tests write generated surveys to files, and audit what's printed for them.
import server/scenarios { CommandResult }
import ../fixtures {
  Minimum, country, extreme_survey, random_survey, rates_header, regions_header, sample,
  targets_header, tiny, with_firm_targets, with_limit, with_minimum,
}
import ../main { Files, run, with_tool }
import ../model
import ../printed { hundredths, note_in, points, rows_under }
import ../survey { Amount, Area, Cents, Percent, Region, Sample, Survey }

type Kind = tiny | country | extreme

// Names are made distinct, and rates are rounded, as the files need.
fn generated(kind: Kind, minimum: Minimum, seed: Int) -> Survey {
  survey = match kind {
    :tiny => random_survey(seed, tiny)
    :country => random_survey(seed, country)
    :extreme => extreme_survey(seed)
  }

  var regions = copy survey.regions, indicators = copy survey.indicators
  for at, edit region in regions { region.name = "r{at}" }
  for at, edit indicator in indicators {
    indicator.name = "i{at}"
    for edit expected in indicator.by_region { expected.rate = expected.rate.round_to(4) }
  }

  with_minimum(Survey { ..survey, regions, indicators, z_score: 1.959963984540054 }, minimum, seed)
}

fn cell(cap: Int?) -> Text {
  if cap is some(count) { "{count}" } else { "" }
}

fn region_row(region: Region) -> Text {
  "{region.name},{region.villages},{region.households},{region.village_cost},"
    + "{region.household_cost},{region.nonresponse}%,"
    + "{cell(region.max_villages)},{cell(region.max_per_village)}\n"
}

fn names_of(indicator: Int, area: Area) -> List<Text> {
  ["i{indicator}", if area is :region(at) { "r{at}" } else { "national" }]
}

fn files_of(survey: Survey) -> Files {
  var regions = "{regions_header},max_villages,max_per_village\n"
  for region in survey.regions { regions += region_row(region) }

  var rates = "{rates_header}\n"
  for indicator in survey.indicators {
    for at, expected in indicator.by_region {
      rates += "{indicator.name},r{at},{(100.0 * expected.rate).to_fixed(2)}%,{expected.icc}\n"
    }
  }

  var targets = "{targets_header},firm\n"
  for target in survey.targets {
    firm = if target.is_firm { "yes" } else { "" }
    targets += "{names_of(target.indicator, target.area).join(",")},{target.limit}%,{firm}\n"
  }

  Files { regions, rates, targets }
}

// A survey's minimum isn't in its files, so it goes on the command line, with any budget.
fn outcome_of(survey: Survey, available: Cents? = none) -> CommandResult {
  var options = ""
  if available is some(cents) { options += " --budget {Amount.units(Int(cents))}" }
  if survey.min_villages > 2 { options += " --min-villages {survey.min_villages}" }
  run(files_of(survey), options)
}

// Checks the sample sizes against what exists, and returns them.
fn audit_samples(survey: Survey, report: Str) -> List<Sample> {
  rows = rows_under(report, "Sample sizes")
  var plan = List<Sample>(), totals = [0, 0, 0]
  for at, region in survey.regions {
    (n, m) = (printed.count(rows[at][1]), printed.count(rows[at][2]))
    expect 2 <= n <= min(region.villages, region.max_villages else n)
    expect n >= model.fewest_villages(region, survey.min_villages)
    expect 1 <= m <= min(region.households / region.villages, region.max_per_village else m)

    responses = n * m - (n * m * region.nonresponse.units).ceil_div(10_000)
    expect rows[at][0] == region.name and rows[at][3..].map(printed.count) == [n * m, responses]
    totals = [totals[0] + n, totals[1] + n * m, totals[2] + responses]
    plan.push(sample(n, m))
  }

  expect rows.size == plan.size + 1 and rows[plan.size][1..].map(printed.count) == totals
  plan
}

fn audit_costs(survey: Survey, plan: [Sample], report: Str) {
  rows = rows_under(report, "Costs")
  var all_travel: i128 = 0, all_interviews: i128 = 0
  for at, region in survey.regions {
    travel = i128(region.village_cost.units) * plan[at].villages
    interviews = i128(region.household_cost.units) * plan[at].villages * plan[at].per_village
    expect rows[at][0] == region.name
    expect rows[at][1..].map(hundredths) == [travel, interviews, travel + interviews]
    all_travel += travel
    all_interviews += interviews
  }

  expect rows[plan.size][1..].map(hundredths)
    == [all_travel, all_interviews, all_travel + all_interviews]
}

// The allowance is for the rounding of floats, which differs between the model and the program.
fn is_rounded_up(figure: Str, exact: F64) -> Bool {
  F64(hundredths(figure) - 1) / 100.0 - 1e-9 < exact <= F64(hundredths(figure)) / 100.0 + 1e-9
}

fn audit_margins(survey: Survey, plan: [Sample], report: Str) {
  rows = rows_under(report, "Margins of error")
  expect rows.size == survey.indicators.size * (plan.size + 1)
  for indicator in 0..survey.indicators.size {
    for area in List.filled_by(plan.size, at => Area.region(at)) + [:national] {
      row = rows.first_where(each => each[..2] == names_of(indicator, area))
        else panic("a margin is missing")
      expect is_rounded_up(row[2], model.margin(survey, indicator, area, plan))

      target = survey.targets.first_where(each => each.indicator == indicator and each.area == area)
      if target is some(given) {
        expect hundredths(row[2]) <= hundredths(row[3]) and row[3] == "±{given.limit}"
      } else {
        expect row[3] == "none"
      }
    }
  }
}

test "the sizes, costs and margins that are printed follow from the files" with scenarios {
  (kind, minimum) = (each(Kind.all), each(Minimum.all))
  with_tool(() => {
    var planned = 0
    for seed in 0..40 {
      survey = generated(kind, minimum, seed)
      if survey.targets.is_empty() { continue }
      outcome = outcome_of(survey)
      expect outcome.exit_code == if model.meets_all(survey, survey.largest_plan()) { 0 } else { 1 }
      if outcome.exit_code == 1 { continue }

      plan = audit_samples(survey, outcome.stdout)
      audit_costs(survey, plan, outcome.stdout)
      audit_margins(survey, plan, outcome.stdout)
      planned += 1
    }

    expect planned >= 20
  })
}

test "a report by itself names just the regions that are below the minimum, with or without a budget"
    with scenarios {
  (kind, minimum) = (each(Kind.all), each(Minimum.all))
  available: Cents? = each(none, 100_000_000 * 100)
  with_tool(() => {
    var noted = 0
    for seed in 0..40 {
      survey = generated(kind, minimum, seed)
      outcome = outcome_of(survey, available)
      if outcome.exit_code != 0 { continue }

      expect outcome.stderr == ""
      short = rows_under(outcome.stdout, "Sample sizes")[..survey.regions.size]
        .filter(row => printed.count(row[1]) < survey.min_villages)
      if short.is_empty() {
        expect note_in(outcome.stdout) == ""
      } else {
        expect rows_under(note_in(outcome.stdout), "Note:") == short.map(row => copy row[..2])
        noted += 1
      }
    }

    expect (noted > 0) == (minimum is :raised)
  })
}

fn target_in(row: [Text], survey: Survey) -> Size {
  survey.targets.find_where(target => names_of(target.indicator, target.area) == row[..2])
    else panic("the row names no target")
}

fn total_cost(survey: Survey, report: Str) -> i128 {
  hundredths(rows_under(report, "Costs")[survey.regions.size][3])
}

test "each printed saving is what a second run at the wider limit saves" with scenarios {
  (kind, minimum) = (each(Kind.all), each(Minimum.all))
  with_tool(() => {
    var savings = 0
    for seed in 0..25 {
      survey = generated(kind, minimum, seed)
      first = outcome_of(survey)
      if first.exit_code != 0 { continue }

      cost = total_cost(survey, first.stdout)
      for row in rows_under(first.stdout, "Targets that drive") {
        if row[0] is "Other" | "The" { break }
        at = target_in(row, survey)
        units = survey.targets[at].limit.units
        expect hundredths(row[2]) == units
        expect hundredths(row[4]) == min(units + units.ceil_div(10), 9999)

        second = outcome_of(with_limit(survey, at, points(row[4])))
        expect hundredths(row[5]) == max(cost - total_cost(survey, second.stdout), 0)
        if hundredths(row[5]) > 0 { savings += 1 }
      }
    }

    expect savings >= 10
  })
}

test "each best possible margin is accepted as a limit, and a hundredth less is refused"
    with scenarios {
  (kind, minimum) = (each(Kind.all), each(Minimum.all))
  with_tool(() => {
    var checked = 0
    for seed in 0..25 {
      var survey = generated(kind, minimum, seed)
      for at in 0..survey.targets.size { survey = with_limit(survey, at, 0.01) }
      missed = survey.targets.filter(each => not model.meets(survey, each, survey.largest_plan()))
      if missed.is_empty() { continue }

      refusal = outcome_of(survey)
      expect refusal.exit_code == 1 and refusal.stdout == ""
      rows = rows_under(refusal.stderr, "Refused").filter(row => row[2].starts_with("±"))
      expect rows.map(row => target_in(row, survey)).sorted().map(at => survey.targets[at])
        == missed

      for row in rows {
        survey = with_limit(survey, target_in(row, survey), points(row[3]))
      }

      expect outcome_of(survey).exit_code == 0
      for row in rows {
        narrower = outcome_of(with_limit(survey, target_in(row, survey), points(row[3]) - 0.01))
        expect narrower.exit_code == 1
        expect rows_under(narrower.stderr, "Refused")[0][..2] == row[..2]
        checked += 1
      }
    }

    expect checked >= 20
  })
}

// Checks the column Asked, and returns the survey with the limits that the report shows.
fn audit_limits(survey: Survey, report: Str) -> Survey {
  var scaled = copy survey
  for row in rows_under(report, "Margins of error") {
    if row[3] == "none" and row[4] == "none" { continue }
    at = target_in(row, survey)
    expect row[4] == "±{survey.targets[at].limit}"
    if survey.targets[at].is_firm { expect row[3] == row[4] }
    scaled = with_limit(scaled, at, points(row[3]))
  }

  scaled
}

// The report without its first section, and without the last column of its margins.
fn without_budget(report: Str) -> Text {
  var sections = report.split_text("\n\n").map(section => Text(section))
  margins = sections[3].lines()
  rows = margins[1..].map(line => Text(line.cut_last(' ').0.trim_end()))
  sections[3] = "{margins[0]}\n{rows.join("\n")}"
  sections[1..].join("\n\n")
}

test "a report with a budget adds up, and is the one that its limits get without one"
    with scenarios {
  (kind, minimum) = (each(Kind.all), each(Minimum.all))
  with_tool(() => {
    var fitted = 0, refusals = 0
    for seed in 0..25 {
      survey = with_firm_targets(generated(kind, minimum, seed), seed)
      plain = outcome_of(survey)
      if plain.exit_code != 0 { continue }

      // Twice the cost has to be an amount that can be entered.
      cost = total_cost(survey, plain.stdout)
      if 2 * cost > 100_000_000_000_000 { continue }
      for offered in [cost / 2, cost, 2 * cost] {
        var available = offered, outcome = outcome_of(survey, offered)
        if outcome.exit_code == 1 {
          (refusal, note) = outcome.stderr.cut('\n')
          expect note == note_in(plain.stdout)

          needed = refusal.words().last() else panic("a refusal has a message")
          available = hundredths(needed.trim_suffix("."))
          expect outcome.stdout == "" and offered < available <= cost
          expect outcome_of(survey, available - 1) == outcome
          outcome = outcome_of(survey, available)
          refusals += 1
        }

        is_short = survey.largest_plan().any(largest => largest.villages < survey.min_villages)
        expect outcome.exit_code == 0 and outcome.stderr == ""
        expect note_in(outcome.stdout) == if is_short { note_in(plain.stdout) } else { "" }
        [stated, spent, left, scale] = rows_under(outcome.stdout, "Budget")[0].map(hundredths)
          else panic("the budget has four figures")
        expect stated == available and spent + left == available and left >= 0
        expect spent == total_cost(survey, outcome.stdout)
        expect (scale <= 10_000) == (cost <= available)

        scaled = audit_limits(survey, outcome.stdout)
        audit_margins(scaled, audit_samples(survey, outcome.stdout), outcome.stdout)
        expect without_budget(outcome.stdout) == outcome_of(scaled).stdout
        fitted += 1
      }
    }

    expect fitted >= 15 and refusals > 0
  })
}
