import ./fixtures { rates_header, regions_header, targets_header }

fn regions(rows: Str = "Teso,10,250,300,20,5%\nLango,20,900,0,25.50,0%") -> List<Region> {
  read_regions("{regions_header}\n{rows}")
}

fn rates(rows: Str = "nets,*,50%,0.1\nwater,*,20%,0.3") -> List<Indicator> {
  read_rates("{rates_header}\n{rows}", regions())
}

fn targets(rows: Str) -> List<Target> {
  read_targets("{targets_header}\n{rows}", regions(), rates())
}

fn mistake_in<T>(read: fn() -> T fails Mistake) -> Text {
  _ = read() catch e { return e.message }
  "none"
}

test "a region's cells go to the right fields, and a blank cap is no cap" {
  found = read_regions(
    "{regions_header},max_villages,max_per_village\nTeso,10,250,300,20,5%,4,7\nB,2,2,0,1,0%,,"
  )
  expect found[0] == Region {
    name: "Teso",
    villages: 10,
    households: 250,
    village_cost: 300,
    household_cost: 20,
    nonresponse: 5,
    max_villages: 4,
    max_per_village: 7,
  }

  expect found[1].max_villages is none and found[1].max_per_village is none
}

test "a region that can't get two villages is refused" {
  wanted = `is "1", but must be a whole number from 2 to a billion`
  expect mistake_in(() => regions("A,1,50,1,1,0%")) == "villages {wanted}"
  expect mistake_in(() => read_regions("{regions_header},max_villages\nA,5,50,1,1,0%,1"))
    == "max_villages {wanted}"
}

test "an impossible or ambiguous region is refused" {
  expect mistake_in(() => regions("A,5,4,1,1,0%")) == "A has fewer households than villages"
  expect mistake_in(() => regions("A,5,50,1,0,0%")) == `household_cost is "0", but must be above 0`
  expect mistake_in(() => regions("A,5,50,1,1,100%")).starts_with(`nonresponse is "100%"`)
  expect mistake_in(() => regions("A,5,50,1,1,0%\na,5,50,1,1,0%")) == "a is listed twice"
  expect mistake_in(() => regions("National,5,50,1,1,0%")) == "a region can't be named National"
  expect mistake_in(() => regions("*,5,50,1,1,0%")) == "a region can't be named *"
  expect mistake_in(() => regions(",5,50,1,1,0%")) == "region is blank"
}

// A row of totals often has blanks or sums where a region has a price or a percentage.
test "a total is refused by name, however it's typed, wherever it is and whatever its figures" (
  capitals: [Bool; 11],
) {
  var name = ""
  for at, letter in each("total", "totals", "grand total").bytes {
    name.push_char(Char(if capitals[at] { letter.upper_ascii() } else { letter }))
  }

  cell = each(name, " {name}\u{a0}", "\"{name} \"")
  at = each(0..=2)
  var rows: List<Text> = ["A,5,50,1,1,0%", "B,5,50,1,1,0%"]
  rows.insert(at, "{cell},{each("10,100,2,2,0%", "10,100,,,", "10,100,2,2,120%")}")
  expect regions(rows.join("\n")) fails Mistake {
    line: at + 2,
    message: "a region can't be named {name}. Remove any row of totals",
  }
}

test "a name that only resembles a total is allowed" {
  name = each("Total Hills", "Grand", "Subtotal", "Totale", "Grand Totals", "Northern Total")
  expect regions("{name},5,50,1,1,0%")[0].name == name
}

test "a region's own rate overrides the one for each region, in either order" {
  found = rates(each("nets,*,50%,0.1\nNETS,lango,25%,0", "nets,Lango,25%,0\nnets,*,50%,0.1"))
  by_region: List<Expectation> = [
    Expectation { rate: 0.5, icc: 0.1 },
    Expectation { rate: 0.25, icc: 0.0 },
  ]
  expect found == [Indicator { name: "nets", by_region }]
}

test "missing, repeated and certain rates are refused" {
  expect mistake_in(() => rates("nets,Teso,50%,0")) == "nets has no rate for Lango"
  expect mistake_in(() => rates("nets,Tesso,50%,0")) == "Tesso isn't in the regions file"
  expect mistake_in(() => rates("nets,*,50%,0\nnets,*,9%,0")) == "nets is listed twice for *"
  expect mistake_in(() => rates("nets,national,50%,0")).starts_with("a national rate")
  expect mistake_in(() => rates("nets,*,{each(0, 100)}%,0")).ends_with("above 0% and below 100%")
}

test "* sets a target in each region that has none of its own, and not a national one" {
  expect targets("water,National,2.5%\nnets,Lango,12%\nnets,*,10%") == [
    Target { indicator: 0, area: :region(0), limit: 10 },
    Target { indicator: 0, area: :region(1), limit: 12 },
    Target { indicator: 1, area: :national, limit: 2.5 },
  ]
}

test "unknown, repeated and zero targets are refused" {
  expect mistake_in(() => targets("soap,*,5%")) == "soap isn't in the rates file"
  expect mistake_in(() => targets("nets,Teso,5%\nnets,Teso,6%")) == "nets is listed twice for Teso"
  expect mistake_in(() => targets("nets,*,0%")).starts_with(`margin is "0%"`)
}

fn firmness(rows: Str) -> List<Bool> {
  read_targets("{targets_header},firm\n{rows}", regions(), rates()).map(target => target.is_firm)
}

test "firm is yes, no or blank, in any letter case" {
  expect firmness("nets,national,5%,{each("yes", "YES", " Yes ")}") == [true]
  expect firmness("nets,national,5%,{each("no", "NO", "nO", "", " ")}") == [false]
}

test "any other value of firm is refused" {
  value = each("maybe", "y", "true", "1", "yes!")
  expect mistake_in(() => firmness("nets,*,5%,{value}"))
    == "firm is \"{value}\", but must be yes, no or blank"
}

test "* passes firm to the regions that have no row of their own" {
  expect firmness("nets,*,5%,yes\nnets,national,5%,") == [false, true, true]
  expect firmness("nets,*,5%,yes\nnets,Lango,5%,{each("no", "")}") == [true, false]
  expect firmness("nets,Lango,5%,yes\nnets,*,5%,no") == [false, true]
}
