// Worked examples of `--budget` and of firm targets.
import server/scenarios { CommandResult, run_command }
import ../fixtures { rates_header, regions_header, targets_header }
import ../main { Files, fewer_nets_in_karamoja, run, with_tool }
import ../printed { rows_under }

const nets_and_water = Files {
  regions: """
    {regions_header},max_villages,max_per_village
    Acholi,3000,360000,400000,20000,10%,60,12
    Karamoja,2200,240000,900000,25000,10%,20,12
    """,
  rates: "{rates_header}\nbed net use,*,60%,0.10\nclean water,*,75%,0.25\n",
  targets: "{targets_header}\nbed net use,*,12%\nclean water,national,9%\n",
}

// The same files, with these two cells in the column `firm`.
fn with_firm(nets: Str, water: Str) -> Files {
  targets = "{targets_header},firm\nbed net use,*,12%,{nets}\nclean water,national,9%,{water}\n"
  Files { ..nets_and_water, targets }
}

test "a short budget widens the limits" with scenarios {
  stdout = """
    Budget
     Available       Spent     Left  Scale
    20,000,000  19,870,000  130,000   112%

    Sample sizes
    Region    Villages  Per village  Households  Expected responses
    Acholi          14            9         126                 113
    Karamoja        10           11         110                  99
    Total           24                      236                 212

    Costs
    Region        Travel  Interviews       Total
    Acholi     5,600,000   2,520,000   8,120,000
    Karamoja   9,000,000   2,750,000  11,750,000
    Total     14,600,000   5,270,000  19,870,000
    This is at most 1.52% above the cheapest plan that meets the targets.

    Margins of error, in points, at 95% confidence
    Indicator    Area      Margin   Limit   Asked
    bed net use  national   ±8.86    none    none
    bed net use  Acholi    ±11.82  ±13.44  ±12.00
    bed net use  Karamoja  ±13.29  ±13.44  ±12.00
    clean water  national  ±10.08  ±10.08   ±9.00
    clean water  Acholi    ±13.32    none    none
    clean water  Karamoja  ±15.35    none    none

    Targets that drive the budget
    Indicator    Area       Limit  Share of cost  Widened to  Would save
    clean water  national  ±10.08          59.9%      ±11.09   1,920,000
    bed net use  Karamoja  ±13.44          26.5%      ±14.79     750,000
    The minimum of two villages in each region takes 13.5%.

    """
  with_tool(() => {
    expect run(nets_and_water, "--budget 20,000,000") == CommandResult { stdout }
  })
}

test "a generous budget tightens each limit, but not past its best possible margin" with scenarios {
  stdout = """
    Budget
        Available          Spent        Left  Scale
    45,000,000.50  44,880,000.00  120,000.50    73%

    Sample sizes
    Region    Villages  Per village  Households  Expected responses
    Acholi          36            9         324                 291
    Karamoja        20           12         240                 216
    Total           56                      564                 507

    Costs
    Region        Travel  Interviews       Total
    Acholi    14,400,000   6,480,000  20,880,000
    Karamoja  18,000,000   6,000,000  24,000,000
    Total     32,400,000  12,480,000  44,880,000
    This is at most 0.26% above the cheapest plan that meets the targets.

    Margins of error, in points, at 95% confidence
    Indicator    Area      Margin  Limit   Asked
    bed net use  national   ±5.75   none    none
    bed net use  Acholi     ±7.36  ±8.76  ±12.00
    bed net use  Karamoja   ±9.20  ±9.20  ±12.00
    clean water  national   ±6.57  ±6.57   ±9.00
    clean water  Acholi     ±8.28   none    none
    clean water  Karamoja  ±10.73   none    none

    Targets that drive the budget
    Indicator    Area      Limit  Share of cost  Widened to  Would save
    clean water  national  ±6.57          76.6%       ±7.23   5,380,000
    bed net use  Karamoja  ±9.20          17.4%      ±10.12     530,000
    The minimum of two villages in each region takes 6.0%.

    """
  with_tool(() => {
    expect run(nets_and_water, "--budget 45000000.50") == CommandResult { stdout }
  })
}

test "a budget buys wider limits at a higher confidence" with scenarios {
  with_tool(() => {
    output = run(nets_and_water, "--budget 20,000,000 --confidence 98").stdout
    expect printed.count(rows_under(output, "Budget")[0][3]) > 125
    expect output.contains("at 98% confidence")
  })
}

test "a firm limit stays while the others tighten" with scenarios {
  stdout = """
    Budget
     Available       Spent     Left  Scale
    26,000,000  25,460,000  540,000    96%

    Sample sizes
    Region    Villages  Per village  Households  Expected responses
    Acholi          17            9         153                 137
    Karamoja        13           12         156                 140
    Total           30                      309                 277

    Costs
    Region        Travel  Interviews       Total
    Acholi     6,800,000   3,060,000   9,860,000
    Karamoja  11,700,000   3,900,000  15,600,000
    Total     18,500,000   6,960,000  25,460,000
    This is at most 0.89% above the cheapest plan that meets the targets.

    Margins of error, in points, at 95% confidence
    Indicator    Area      Margin   Limit   Asked
    bed net use  national   ±7.89    none    none
    bed net use  Acholi    ±10.72  ±11.52  ±12.00
    bed net use  Karamoja  ±11.42  ±11.52  ±12.00
    clean water  national   ±9.00   ±9.00   ±9.00
    clean water  Acholi    ±12.08    none    none
    clean water  Karamoja  ±13.33    none    none

    Targets that drive the budget
    Indicator    Area       Limit  Share of cost  Widened to  Would save
    clean water  national   ±9.00          54.9%       ±9.90   1,540,000
    bed net use  Karamoja  ±11.52          34.5%      ±12.68   1,335,000
    The minimum of two villages in each region takes 10.6%.

    """
  with_tool(() => {
    expect run(with_firm("no", "yes"), "--budget 26,000,000") == CommandResult { stdout }
  })
}

test "if every target is firm, the scale is 100% and the rest of the money is left" with scenarios {
  files = Files { ..fewer_nets_in_karamoja, targets: "{targets_header},firm\nnets,*,10%,yes\n" }
  stdout = """
    Budget
      Available       Spent        Left  Scale
    100,000,000  32,800,000  67,200,000   100%

    Sample sizes
    Region    Villages  Per village  Households  Expected responses
    Acholi          15           16         240                 216
    Karamoja        16           19         304                 273
    Total           31                      544                 489

    Costs
    Region        Travel  Interviews       Total
    Acholi     6,000,000   4,800,000  10,800,000
    Karamoja  14,400,000   7,600,000  22,000,000
    Total     20,400,000  12,400,000  32,800,000
    This is at most 1.16% above the cheapest plan that meets the targets.

    Margins of error, in points, at 95% confidence
    Indicator  Area      Margin   Limit   Asked
    nets       national   ±7.20    none    none
    nets       Acholi    ±10.00  ±10.00  ±10.00
    nets       Karamoja   ±9.94  ±10.00  ±10.00

    Targets that drive the budget
    Indicator  Area       Limit  Share of cost  Widened to  Would save
    nets       Karamoja  ±10.00          61.4%      ±11.00   3,800,000
    nets       Acholi    ±10.00          30.4%      ±11.00   1,700,000
    The minimum of two villages in each region takes 8.2%.

    """
  with_tool(() => {
    expect run(files, "--budget 100,000,000.00") == CommandResult { stdout }
  })
}

test "a region's own row isn't firm just because the * row is" with scenarios {
  targets = "{targets_header},firm\nnets,*,10%,yes\nnets,Karamoja,10%,\n"
  stdout = """
    Budget
     Available       Spent     Left  Scale
    24,000,000  23,800,000  200,000   130%

    Sample sizes
    Region    Villages  Per village  Households  Expected responses
    Acholi          15           16         240                 216
    Karamoja        10           16         160                 144
    Total           25                      400                 360

    Costs
    Region        Travel  Interviews       Total
    Acholi     6,000,000   4,800,000  10,800,000
    Karamoja   9,000,000   4,000,000  13,000,000
    Total     15,000,000   8,800,000  23,800,000
    This is at most 0.82% above the cheapest plan that meets the targets.

    Margins of error, in points, at 95% confidence
    Indicator  Area      Margin   Limit   Asked
    nets       national   ±7.93    none    none
    nets       Acholi    ±10.00  ±10.00  ±10.00
    nets       Karamoja  ±12.94  ±13.00  ±10.00

    Targets that drive the budget
    Indicator  Area       Limit  Share of cost  Widened to  Would save
    nets       Karamoja  ±13.00          46.8%      ±14.30   2,200,000
    nets       Acholi    ±10.00          41.8%      ±11.00   1,700,000
    The minimum of two villages in each region takes 11.3%.

    """
  with_tool(() => {
    expect run(Files { ..fewer_nets_in_karamoja, targets }, "--budget 24,000,000")
      == CommandResult { stdout }
  })
}

test "without a budget, firm changes nothing" with scenarios {
  with_tool(() => {
    plain = run(nets_and_water)
    expect plain.exit_code == 0 and run(with_firm("yes", "no")) == plain
  })
}

test "a budget that's too small for the firm targets is refused" with scenarios {
  stderr = "Refused: the budget is too small. "
    + "A plan with the firm targets and two villages in each region needs 22,080,000.\n"
  amount = each("0.01", "20,000,000", "22,079,999.99")
  with_tool(() => {
    expect run(with_firm("Yes", ""), "--budget {amount}") == CommandResult { exit_code: 1, stderr }
  })
}

test "the amount that a refusal names is enough" with scenarios {
  stdout = """
    Budget
     Available       Spent  Left  Scale
    22,080,000  22,080,000     0   112%

    Sample sizes
    Region    Villages  Per village  Households  Expected responses
    Acholi          12           12         144                 129
    Karamoja        12           12         144                 129
    Total           24                      288                 258

    Costs
    Region        Travel  Interviews       Total
    Acholi     4,800,000   2,880,000   7,680,000
    Karamoja  10,800,000   3,600,000  14,400,000
    Total     15,600,000   6,480,000  22,080,000
    This is at most 1.93% above the cheapest plan that meets the targets.

    Margins of error, in points, at 95% confidence
    Indicator    Area      Margin   Limit   Asked
    bed net use  national   ±8.57    none    none
    bed net use  Acholi    ±11.89  ±12.00  ±12.00
    bed net use  Karamoja  ±11.88  ±12.00  ±12.00
    clean water  national  ±10.01  ±10.08   ±9.00
    clean water  Acholi    ±13.88    none    none
    clean water  Karamoja  ±13.87    none    none

    Targets that drive the budget
    Indicator    Area       Limit  Share of cost  Widened to  Would save
    bed net use  Karamoja  ±12.00          51.3%      ±13.20   1,960,000
    bed net use  Acholi    ±12.00          18.5%      ±13.20     240,000
    clean water  national  ±10.08          18.0%      ±11.09           0
    The minimum of two villages in each region takes 12.2%.

    """
  with_tool(() => {
    expect run(with_firm("Yes", ""), "--budget 22,080,000") == CommandResult { stdout }
  })
}

test "an unreachable target gets the usual refusal, firm or not, whatever the budget"
    with scenarios {
  reachable = each(nets_and_water, with_firm("yes", ""))
  files = Files { ..reachable, targets: reachable.targets.replace("12%", "8%") }
  amount = each("1", "20,000,000", "1,000,000,000,000")
  with_tool(() => {
    refusal = run(files, "--budget {amount}")
    expect refusal.exit_code == 1 and refusal.stdout == "" and refusal.stderr.contains("Karamoja")
    expect refusal == run(files)
  })
}

test "a bad value of firm is bad input, with or without a budget" with scenarios {
  stderr = "allocate: targets: line 2: firm is \"maybe\", but must be yes, no or blank\n"
  options = each("", "--budget 20,000,000")
  with_tool(() => {
    expect run(with_firm("maybe", ""), options) == CommandResult { exit_code: 2, stderr }
  })
}

test "a bad amount is bad input, and the message names the option" with scenarios {
  amount = each("20.000", "0", "0.00", "-5", "0.001", "20,00", "1,000,000,000,000.01", "$5", "")
  with_tool(() => {
    outcome = run(nets_and_water, "--budget={amount}")
    expect outcome.exit_code == 2 and outcome.stdout == ""
    expect outcome.stderr.contains("--budget")
      and outcome.stderr.contains("must be an amount above 0")
  })
}

test "the help shows --budget and firm" with scenarios {
  with_tool(() => {
    help = run_command("--help").stdout
    expect help.contains("--budget AMOUNT") and help.contains("firm (yes or no)")
  })
}
