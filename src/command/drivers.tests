// Worked examples of the report's section on the targets that drive the budget.
import server/scenarios { CommandResult }
import ../fixtures { rates_header, regions_header, targets_header }
import ../main { Files, acholi_and_karamoja, run, teso_and_ssese, with_tool }
import ../printed { rows_under }

test "a target with no share is listed if widening it saves, with or without a budget"
    with scenarios {
  island = Files {
    regions: "{regions_header}\nIsland,20,2000,20000,25000,0%\n",
    rates: "{rates_header}\nnets,*,60%,0.05\nwater,*,30%,0.4\n",
    targets: "{targets_header},firm\nnets,*,10%,yes\nwater,*,7.5%,yes\n",
  }

  stdout = """
    Sample sizes
    Region  Villages  Per village  Households  Expected responses
    Island        20            5         100                 100
    Total         20                      100                 100

    Costs
    Region   Travel  Interviews      Total
    Island  400,000   2,500,000  2,900,000
    Total   400,000   2,500,000  2,900,000
    This is at most 16.11% above the cheapest plan that meets the targets.

    Margins of error, in points, at 95% confidence
    Indicator  Area      Margin   Limit
    nets       national   ±9.13    none
    nets       Island     ±9.13  ±10.00
    water      national   ±6.79    none
    water      Island     ±6.79   ±7.50

    Targets that drive the budget
    Indicator  Area     Limit  Share of cost  Widened to  Would save
    nets       Island  ±10.00          96.9%      ±11.00           0
    water      Island   ±7.50           0.0%       ±8.25     145,000
    The minimum of two villages in each region takes 3.1%.

    """
  with_tool(() => {
    expect run(island) == CommandResult { stdout }
    expect rows_under(run(island, "--budget 10,000,000,000").stdout, "Targets that drive")
      == rows_under(stdout, "Targets that drive")
  })
}

test "no target stands out if the smallest plan meets them all" with scenarios {
  targets = "{targets_header}\nnets,Acholi,80%\nnets,Karamoja,80%\n"
  stdout = """
    Sample sizes
    Region    Villages  Per village  Households  Expected responses
    Acholi           2            1           2                   1
    Karamoja         2            1           2                   1
    Total            4                        4                   2

    Costs
    Region       Travel  Interviews      Total
    Acholi      800,000      40,000    840,000
    Karamoja  1,800,000      50,000  1,850,000
    Total     2,600,000      90,000  2,690,000
    This is at most 0.00% above the cheapest plan that meets the targets.

    Margins of error, in points, at 95% confidence
    Indicator  Area      Margin   Limit
    nets       national  ±51.61    none
    nets       Acholi    ±71.57  ±80.00
    nets       Karamoja  ±71.57  ±80.00

    Targets that drive the budget
    None stands out.
    The minimum of two villages in each region takes 100.0%.

    """
  with_tool(() => {
    expect run(Files { ..acholi_and_karamoja, targets }) == CommandResult { stdout }
  })
}

test "the report accounts for the cost that no listed target drives" with scenarios {
  targets = "{targets_header}\nnets,*,99%\n"
  with_tool(() => {
    expect run(Files { ..teso_and_ssese, targets }).stdout.ends_with(
      "budget\nNone stands out.\nThe minimum of two villages in each region takes 100.0%.\n"
    )

    // Each of twelve regions takes 49 villages, of which two are its minimum.
    var regions = "{regions_header}\n"
    for at in 0..12 { regions += "r{at},100,9000,300,20,0%\n" }
    rows = rows_under(run(Files { ..teso_and_ssese, regions }).stdout, "Targets that drive")
    expect rows.size == 12 and rows[..10].all(row => row[3] == "8.0%")
    expect rows[10].join(" ") == "Other targets for nets take 16.0% of the cost."
    expect rows[11].last() == "4.1%."
  })
}

test "the cost of the unlisted targets is given for each indicator" with scenarios {
  var regions = "{regions_header}\n"
  for number in 1..=16 {
    travel = if number <= 11 { 1_020_000 - 20_000 * number } else { 100_000 }
    regions += "D{number},500,75000,{travel},20000,10%\n"
  }

  rates = "{rates_header}\nwater,*,75%,0.3\nnets,*,50%,0.05\n"
  targets = "{targets_header}\nwater,*,10%\nnets,*,7%\n"
  stdout = """
    Sample sizes
    Region  Villages  Per village  Households  Expected responses
    D1            25           14         350                 315
    D2            25           14         350                 315
    D3            25           14         350                 315
    D4            25           14         350                 315
    D5            25           14         350                 315
    D6            25           14         350                 315
    D7            25           14         350                 315
    D8            25           14         350                 315
    D9            25           14         350                 315
    D10           25           14         350                 315
    D11           25           14         350                 315
    D12           30           10         300                 270
    D13           30           10         300                 270
    D14           30           10         300                 270
    D15           30           10         300                 270
    D16           30           10         300                 270
    Total        425                    5,350               4,815

    Costs
    Region       Travel   Interviews        Total
    D1       25,000,000    7,000,000   32,000,000
    D2       24,500,000    7,000,000   31,500,000
    D3       24,000,000    7,000,000   31,000,000
    D4       23,500,000    7,000,000   30,500,000
    D5       23,000,000    7,000,000   30,000,000
    D6       22,500,000    7,000,000   29,500,000
    D7       22,000,000    7,000,000   29,000,000
    D8       21,500,000    7,000,000   28,500,000
    D9       21,000,000    7,000,000   28,000,000
    D10      20,500,000    7,000,000   27,500,000
    D11      20,000,000    7,000,000   27,000,000
    D12       3,000,000    6,000,000    9,000,000
    D13       3,000,000    6,000,000    9,000,000
    D14       3,000,000    6,000,000    9,000,000
    D15       3,000,000    6,000,000    9,000,000
    D16       3,000,000    6,000,000    9,000,000
    Total   262,500,000  107,000,000  369,500,000
    This is at most 1.43% above the cheapest plan that meets the targets.

    Margins of error, in points, at 95% confidence
    Indicator  Area      Margin   Limit
    water      national   ±2.44    none
    water      D1         ±9.94  ±10.00
    water      D2         ±9.94  ±10.00
    water      D3         ±9.94  ±10.00
    water      D4         ±9.94  ±10.00
    water      D5         ±9.94  ±10.00
    water      D6         ±9.94  ±10.00
    water      D7         ±9.94  ±10.00
    water      D8         ±9.94  ±10.00
    water      D9         ±9.94  ±10.00
    water      D10        ±9.94  ±10.00
    water      D11        ±9.94  ±10.00
    water      D12        ±9.34  ±10.00
    water      D13        ±9.34  ±10.00
    water      D14        ±9.34  ±10.00
    water      D15        ±9.34  ±10.00
    water      D16        ±9.34  ±10.00
    nets       national   ±1.73    none
    nets       D1         ±6.88   ±7.00
    nets       D2         ±6.88   ±7.00
    nets       D3         ±6.88   ±7.00
    nets       D4         ±6.88   ±7.00
    nets       D5         ±6.88   ±7.00
    nets       D6         ±6.88   ±7.00
    nets       D7         ±6.88   ±7.00
    nets       D8         ±6.88   ±7.00
    nets       D9         ±6.88   ±7.00
    nets       D10        ±6.88   ±7.00
    nets       D11        ±6.88   ±7.00
    nets       D12        ±7.00   ±7.00
    nets       D13        ±7.00   ±7.00
    nets       D14        ±7.00   ±7.00
    nets       D15        ±7.00   ±7.00
    nets       D16        ±7.00   ±7.00

    Targets that drive the budget
    Indicator  Area   Limit  Share of cost  Widened to  Would save
    water      D1    ±10.00           7.4%      ±11.00   4,000,000
    water      D2    ±10.00           7.2%      ±11.00   3,900,000
    water      D3    ±10.00           7.0%      ±11.00   3,800,000
    water      D4    ±10.00           6.8%      ±11.00   3,700,000
    water      D5    ±10.00           6.7%      ±11.00   3,600,000
    water      D6    ±10.00           6.5%      ±11.00   3,500,000
    water      D7    ±10.00           6.3%      ±11.00   3,400,000
    water      D8    ±10.00           6.2%      ±11.00   3,300,000
    water      D9    ±10.00           6.0%      ±11.00   3,200,000
    water      D10   ±10.00           5.8%      ±11.00   3,100,000
    Other targets for nets take 22.7% of the cost.
    Other targets for water take 5.6% of the cost.
    The minimum of two villages in each region takes 5.8%.

    """
  with_tool(() => {
    expect run(Files { regions, rates, targets }) == CommandResult { stdout }
  })
}
