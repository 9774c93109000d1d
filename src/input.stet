// Reads the three input files: regions, rates and targets.
import unicode
import ./sheet { Mistake, Row }
import ./survey {
  Area, Expectation, Indicator, Limit, Nonresponse, Region, Target, absolute_min_villages,
}

const each_region = "*"
const whole_country = "national"

pub fn read_regions(text: Str) -> List<Region> {
  columns = ["region", "villages", "households", "village_cost", "household_cost", "nonresponse"]
  var regions = List<Region>(), seen = Set<Text>()
  for row in sheet.rows(text, columns, optional: ["max_villages", "max_per_village"]) {
    region = read_region(row)
    key = unicode.name_key(region.name)
    if key == each_region or key == whole_country {
      fail row.mistake("a region can't be named {region.name}")
    }

    if not seen.add(key) { fail row.mistake("{region.name} is listed twice") }
    regions.push(region)
  }

  regions
}

fn read_region(row: Row) -> Region {
  name = row.name("region")

  // This comes before the figures, which a row of totals may not all have.
  if unicode.name_key(name) is "total" | "totals" | "grand total" {
    fail row.mistake("a region can't be named {name}. Remove any row of totals")
  }

  villages = row.count("villages", at_least: absolute_min_villages)
  households = row.count("households")
  if households < villages {
    fail row.mistake("{name} has fewer households than villages")
  }

  household_cost = row.price("household_cost")
  if household_cost == 0 { fail row.bad_cell("household_cost", "above 0") }
  nonresponse = Nonresponse.of(row.percent("nonresponse"))
    else fail row.bad_cell("nonresponse", "at least 0% and below 100%")

  Region {
    name,
    villages,
    households,
    village_cost: row.price("village_cost"),
    household_cost,
    nonresponse,
    max_villages: if row.has("max_villages") {
      row.count("max_villages", at_least: absolute_min_villages)
    } else {
      none
    },
    max_per_village: if row.has("max_per_village") { row.count("max_per_village") } else { none },
  }
}

// What a row of rates or targets applies to. A region's own row overrides the one for each region.
type Scope = each_region | only(Area)

fn positions_of(names: [Text]) -> Map<Text, Size> {
  var positions = Map<Text, Size>()
  for at, name in names { positions[unicode.name_key(name)] = at }
  positions
}

fn read_scope(row: Row, regions: Map<Text, Size>) -> Scope {
  name = row.name("region")
  key = unicode.name_key(name)
  if key == each_region { return :each_region }
  if key == whole_country { return :only(:national) }
  at = regions.get(key) else fail row.mistake("{name} isn't in the regions file")
  :only(:region(at))
}

fn repeated(row: Row) -> Mistake {
  row.mistake("{row.name("indicator")} is listed twice for {row.name("region")}")
}

type RateRows { name: Text, by_scope: Map<Scope, Expectation> = Map() }

pub fn read_rates(text: Str, regions: [Region]) -> List<Indicator> {
  region_positions = positions_of(regions.map(region => region.name))
  var given = Map<Text, RateRows>()
  for row in sheet.rows(text, ["indicator", "region", "rate", "icc"]) {
    name = row.name("indicator")
    scope = read_scope(row, region_positions)
    if scope is :only(:national) {
      fail row.mistake("a national rate is worked out from the regions. Write * for each region")
    }

    edit rows = given.get_or_insert(unicode.name_key(name), RateRows { name })
    if rows.by_scope.has(scope) { fail repeated(row) }
    rows.by_scope[scope] = read_expectation(row)
  }

  given.map((_, rows) => rows.indicator(regions))
}

// A rate of 0% or 100% has no variance, so any sample at all would seem to measure it exactly.
fn read_expectation(row: Row) -> Expectation {
  rate = row.percent("rate")
  if rate <= 0 or rate >= 100 { fail row.bad_cell("rate", "above 0% and below 100%") }
  Expectation { rate: F64(rate.units) / 10_000.0, icc: row.fraction("icc") }
}

fn RateRows.indicator(self, regions: [Region]) -> Indicator {
  var by_region = List<Expectation>()
  for at, region in regions {
    expected = @by_scope.get(:only(:region(at))) else @by_scope.get(:each_region)
    by_region.push(expected else fail Mistake { message: "{@name} has no rate for {region.name}" })
  }

  Indicator { name: @name, by_region }
}

type TargetRow { limit: Limit, is_firm: Bool }

pub fn read_targets(text: Str, regions: [Region], indicators: [Indicator]) -> List<Target> {
  region_positions = positions_of(regions.map(region => region.name))
  indicator_positions = positions_of(indicators.map(indicator => indicator.name))
  var given = List.filled(indicators.size, Map<Scope, TargetRow>())
  for row in sheet.rows(text, ["indicator", "region", "margin"], optional: ["firm"]) {
    name = row.name("indicator")
    indicator = indicator_positions.get(unicode.name_key(name))
      else fail row.mistake("{name} isn't in the rates file")
    scope = read_scope(row, region_positions)
    if given[indicator].has(scope) { fail repeated(row) }
    limit =
      Limit.of(row.percent("margin")) else fail row.bad_cell("margin", "above 0% and below 100%")
    given[indicator][scope] = TargetRow { limit, is_firm: row.is_yes("firm") }
  }

  var targets = List<Target>()
  for indicator, rows in given {
    if rows.get(:only(:national)) is some(TargetRow { limit, is_firm }) {
      targets.push(Target { indicator, area: :national, limit, is_firm })
    }

    for at in 0..regions.size {
      row = rows.get(:only(:region(at))) else rows.get(:each_region)
      if row is some(TargetRow { limit, is_firm }) {
        targets.push(Target { indicator, area: :region(at), limit, is_firm })
      }
    }
  }

  targets
}
