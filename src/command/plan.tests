// Worked examples of a plan and its report, with no budget and the usual minimum.
import server/scenarios { CommandResult }
import ../fixtures { rates_header, regions_header, targets_header }
import ../main { Files, run, teso_and_ssese, with_tool }

test "a plan that was worked out by hand" with scenarios {
  stdout = """
    Sample sizes
    Region  Villages  Per village  Households  Expected responses
    Teso          55            1          55                  49
    Ssese          2            1           2                   2
    Total         57                       57                  51

    Costs
    Region     Travel  Interviews      Total
    Teso    16,500.00    1,127.50  17,627.50
    Ssese    1,000.00       60.00   1,060.00
    Total   17,500.00    1,187.50  18,687.50
    This is at most 1.40% above the cheapest plan that meets the targets.

    Margins of error, in points, at 95% confidence
    Indicator  Area      Margin   Limit
    nets       national   ±8.91    none
    nets       Teso       ±9.90  ±10.00
    nets       Ssese      ±0.00  ±10.00

    Targets that drive the budget
    Indicator  Area   Limit  Share of cost  Widened to  Would save
    nets       Teso  ±10.00          90.9%      ±11.00    1,602.50
    The minimum of two villages in each region takes 9.1%.

    """
  with_tool(() => { expect run(teso_and_ssese) == CommandResult { stdout } })
}

test "a higher confidence takes more villages" with scenarios {
  with_tool(() => {
    output = run(teso_and_ssese, "--confidence 99").stdout
    expect output.contains("\nTeso          70 ") and output.contains("at 99% confidence")
  })
}

test "a confidence, prices and nonresponse may have decimals" with scenarios {
  files = Files {
    regions: """
      {regions_header},max_villages,max_per_village
      Teso,1500,210000,110.50,4.75,8%,,
      Bugisu,2100,260000,140,5.20,12.50%,,
      """,
    rates: "{rates_header}\nclinic access,Teso,70%,0.2\nclinic access,Bugisu,55%,0.15\n",
    targets: "{targets_header}\nclinic access,Teso,10%\nclinic access,Bugisu,12%\n",
  }

  stdout = """
    Sample sizes
    Region  Villages  Per village  Households  Expected responses
    Teso          28           13         364                 334
    Bugisu        19           14         266                 232
    Total         47                      630                 566

    Costs
    Region    Travel  Interviews     Total
    Teso    3,094.00    1,729.00  4,823.00
    Bugisu  2,660.00    1,383.20  4,043.20
    Total   5,754.00    3,112.20  8,866.20
    This is at most 1.05% above the cheapest plan that meets the targets.

    Margins of error, in points, at 97.5% confidence
    Indicator      Area      Margin   Limit
    clinic access  national   ±8.00    none
    clinic access  Teso       ±9.99  ±10.00
    clinic access  Bugisu    ±11.99  ±12.00

    Targets that drive the budget
    Indicator      Area     Limit  Share of cost  Widened to  Would save
    clinic access  Teso    ±10.00          51.8%      ±11.00      873.00
    clinic access  Bugisu  ±12.00          42.3%      ±13.20      638.40
    The minimum of two villages in each region takes 5.9%.

    """
  with_tool(() => {
    expect run(files, "--confidence 97.5") == CommandResult { stdout }
  })
}
