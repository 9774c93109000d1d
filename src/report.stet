// Puts a plan, or a refusal, into words and tables. No piece of text ends its last line. That's
// left to whoever joins or prints it.
import unicode
import ./allocation { Allocation, Unreachable }
import ./budget { Fit, TooSmall }
import ./drivers { Driver, Drivers }
import ./precision
import ./survey { Area, Cents, Limit, Percent, Sample, Survey }

pub fn plan(survey: Survey, found: Allocation, confidence: Percent) -> Text {
  plan_sections(survey, found, confidence, [LimitColumn("Limit", survey)])
}

pub fn fitted_plan(asked: Survey, available: Cents, fitted: Fit, confidence: Percent) -> Text {
  columns = [LimitColumn("Limit", fitted.scaled), LimitColumn("Asked", asked)]
  "Budget\n{budget_table(available, fitted)}\n\n"
    + plan_sections(fitted.scaled, fitted.found, confidence, columns)
}

fn plan_sections(
  survey: Survey,
  found: Allocation,
  confidence: Percent,
  columns: [LimitColumn],
) -> Text {
  margins = margin_table(survey, found.plan, columns)
  level = confidence.text().without_trailing_zeros()
  sections = [
    "Sample sizes\n{sample_table(survey, found.plan)}",
    "Costs\n{cost_table(survey, found.plan)}\n{cost_bound(survey, found)}",
    "Margins of error, in points, at {level}% confidence\n{margins}",
    "Targets that drive the budget\n{driver_section(survey, drivers.find(survey, found))}",
  ]
  with_minimum_note(survey, sections.join("\n\n"))
}

pub fn refusal(survey: Survey, unreachable: Unreachable) -> Text {
  best_possible = precision.best_possible_margins(survey, unreachable.targets)
  var rows: List<List<Text>> = [["Indicator", "Area", "Limit", "Best possible"]]
  for at, target in unreachable.targets {
    rows.push([
      survey.indicators[target.indicator].name,
      area_name(survey, target.area),
      points(target.limit),
      points(best_possible[at]),
    ])
  }

  var pieces: List<Text> = [
    "Refused: even the largest allowed sample misses these targets.",
    lay_out(rows, name_columns: 2),
    "Widen each limit to at least its best possible margin, or raise any caps on the sample.",
  ]
  if best_possible.any(margin => Limit.of(margin) is none) {
    pieces.push(
      "A limit must be below ±100, so drop any target whose best margin stays at 100 or more."
    )
  }

  pieces.join("\n")
}

pub fn shortfall(survey: Survey, too_small: TooSmall) -> Text {
  text = "Refused: the budget is too small. A plan with the firm targets and {minimum(survey)} "
    + "needs {money(survey, too_small.needed)}."
  with_minimum_note(survey, text)
}

// A report and a shortfall end by speaking of the minimum in each region. This adds a note that
// names any region that can't have it.
fn with_minimum_note(survey: Survey, text: Str) -> Text {
  var rows: List<List<Text>> = [["Region", "Villages"]]
  for at, sample in survey.smallest_plan() {
    if sample.villages < survey.min_villages {
      rows.push([survey.regions[at].name, sample.villages.with_commas()])
    }
  }

  if rows.size == 1 { return text }
  "{text}\nNote: these regions get fewer than {survey.min_villages.with_commas()} villages, "
    + "since no more exist or are allowed.\n{lay_out(rows, name_columns: 1)}"
}

fn minimum(survey: Survey) -> Text {
  count: Text = if survey.min_villages == 2 { "two" } else { survey.min_villages.with_commas() }
  "{count} villages in each region"
}

fn budget_table(available: Cents, fitted: Fit) -> Text {
  has_decimals = available % 100 != 0 or prices_have_decimals(fitted.scaled)
  rows: List<List<Text>> = [
    ["Available", "Spent", "Left", "Scale"],
    [
      amount(available, has_decimals),
      amount(fitted.spent(), has_decimals),
      amount(available - fitted.spent(), has_decimals),
      "{fitted.scale.with_commas()}%",
    ],
  ]
  lay_out(rows, name_columns: 0)
}

fn sample_table(survey: Survey, samples: [Sample]) -> Text {
  var rows: List<List<Text>> = [
    ["Region", "Villages", "Per village", "Households", "Expected responses"],
  ]
  var villages = 0, households = 0, all_responses = 0
  for at, region in survey.regions {
    sample = samples[at]
    responses = region.expected_responses(sample)
    rows.push([
      region.name,
      sample.villages.with_commas(),
      sample.per_village.with_commas(),
      sample.households().with_commas(),
      responses.with_commas(),
    ])
    villages += sample.villages
    households += sample.households()
    all_responses += responses
  }

  rows.push([
    "Total",
    villages.with_commas(),
    "",
    households.with_commas(),
    all_responses.with_commas(),
  ])
  lay_out(rows, name_columns: 1)
}

fn cost_table(survey: Survey, samples: [Sample]) -> Text {
  var rows: List<List<Text>> = [["Region", "Travel", "Interviews", "Total"]]
  var all_travel: Cents = 0, all_interviews: Cents = 0
  for at, region in survey.regions {
    travel = region.travel_cost(samples[at])
    interviews = region.interview_cost(samples[at])
    rows.push([
      region.name,
      money(survey, travel),
      money(survey, interviews),
      money(survey, region.cost(samples[at])),
    ])
    all_travel += travel
    all_interviews += interviews
  }

  rows.push([
    "Total",
    money(survey, all_travel),
    money(survey, all_interviews),
    money(survey, survey.cost(samples)),
  ])
  lay_out(rows, name_columns: 1)
}

fn cost_bound(survey: Survey, found: Allocation) -> Text {
  percent = with_decimals(max_excess(survey.cost(found.plan), found.lower_bound))
  "This is at most {percent}% above the cheapest plan that meets the targets."
}

// How far a cost may be above the cheapest plan's, in hundredths of a percent.
fn max_excess(cost: Cents, lower_bound: Cents) -> i128 {
  require 0 < lower_bound <= cost

  // It's never understated, whatever the cheapest plan costs, and no lower figure would be safe.
  claim every cheapest: Cents {
    if cheapest >= lower_bound { (cost - cheapest) * 10_000 <= result * cheapest }
  }

  claim (cost - lower_bound) * 10_000 > (result - 1) * lower_bound

  ((cost - lower_bound) * 10_000 + lower_bound - 1) / lower_bound
}

type LimitColumn { heading: Text, limits: Map<(Size, Area), Limit> }

fn LimitColumn.new(heading: Str, survey: Survey) -> LimitColumn {
  limits = Map.of(survey.targets, target => ((target.indicator, target.area), target.limit))
  LimitColumn { heading, limits }
}

fn LimitColumn.cell(self, indicator: Size, area: Area) -> Text {
  if @limits.get((indicator, area)) is some(limit) { points(limit) } else { "none" }
}

// Every indicator is listed for every area, whether or not it has a target there.
fn margin_table(survey: Survey, samples: [Sample], columns: [LimitColumn]) -> Text {
  var areas: List<Area> = [:national]
  for at in 0..survey.regions.size { areas.push(:region(at)) }

  headings: List<Text> = ["Indicator", "Area", "Margin"]
  var rows: List<List<Text>> = [headings + columns.map(column => column.heading)]
  for at, indicator in survey.indicators {
    for area in areas {
      cells: List<Text> = [
        indicator.name,
        area_name(survey, area),
        points(precision.margin(survey, at, area, samples)),
      ]
      rows.push(cells + columns.map(column => column.cell(at, area)))
    }
  }

  lay_out(rows, name_columns: 2)
}

// The listed targets, the others and the minimum account for all of the cost.
fn driver_section(survey: Survey, found: Drivers) -> Text {
  var pieces: List<Text> = [driver_table(survey, found.listed)]
  for other in found.others {
    name = survey.indicators[other.indicator].name
    pieces.push("Other targets for {name} take {percentage(other.share)} of the cost.")
  }

  pieces.push("The minimum of {minimum(survey)} takes {percentage(found.minimum_share)}.")
  pieces.join("\n")
}

fn driver_table(survey: Survey, listed: [Driver]) -> Text {
  if listed.is_empty() { return "None stands out." }

  var rows: List<List<Text>> = [
    ["Indicator", "Area", "Limit", "Share of cost", "Widened to", "Would save"],
  ]
  for driver in listed {
    target = survey.targets[driver.position]
    rows.push([
      survey.indicators[target.indicator].name,
      area_name(survey, target.area),
      points(target.limit),
      percentage(driver.share),
      points(driver.wider_limit),
      money(survey, driver.saving),
    ])
  }

  lay_out(rows, name_columns: 2)
}

fn percentage(share: F64) -> Text { "{(share * 100.0).to_fixed(1)}%" }

fn area_name(survey: Survey, area: Area) -> Text {
  match area {
    :national => "national"
    :region(at) => survey.regions[at].name
  }
}

fn points(margin: Percent) -> Text { "±{margin}" }

// Decimals are shown only if some price has them, since shillings have none.
fn money(survey: Survey, cost: Cents) -> Text { amount(cost, prices_have_decimals(survey)) }

fn prices_have_decimals(survey: Survey) -> Bool {
  survey.regions.any(
    region => region.village_cost.units % 100 != 0 or region.household_cost.units % 100 != 0
  )
}

fn amount(cents: Cents, has_decimals: Bool) -> Text {
  if has_decimals { with_decimals(cents) } else { whole_part(cents) }
}

fn whole_part(hundredths: i128) -> Text { (hundredths / 100).text().with_commas() }

fn with_decimals(hundredths: i128) -> Text {
  "{whole_part(hundredths)}.{Int(hundredths % 100).zero_pad(2)}"
}

// Names go on the left of their columns, and numbers on the right.
fn lay_out(rows: [List<Text>], name_columns: Int) -> Text {
  alignments = List.filled_by(rows[0].size, at => if at < name_columns {
    unicode.Align.left
  } else {
    unicode.Align.right
  })

  unicode.format_table(rows, alignments).trim_suffix("\n")
}
