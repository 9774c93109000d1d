// Worked examples of a plan and its report, with no budget and the usual minimum.
import server/scenarios { CommandResult }
import ../main { run, teso_and_ssese, with_tool }

test "a plan that was worked out by hand" with scenarios {
  stdout = """
    Sample sizes
    Region  Villages  Per village  Households  Expected responses
    Teso          55            1          55                  49
    Ssese          2            1           2                   2
    Total         57                       57                  51

    Costs
    Region     Travel  Interviews      Total
    Teso    16,500.00    1,127.50  17,627.50
    Ssese    1,000.00       60.00   1,060.00
    Total   17,500.00    1,187.50  18,687.50
    This is at most 1.40% above the cheapest plan that meets the targets.

    Margins of error, in points, at 95% confidence
    Indicator  Area      Margin   Limit
    nets       national   ±8.91    none
    nets       Teso       ±9.90  ±10.00
    nets       Ssese      ±0.00  ±10.00

    Targets that drive the budget
    Indicator  Area   Limit  Share of cost  Widened to  Would save
    nets       Teso  ±10.00          90.9%      ±11.00    1,602.50
    The minimum of two villages in each region takes 9.1%.

    """
  with_tool(() => { expect run(teso_and_ssese) == CommandResult { stdout } })
}

test "a higher confidence takes more villages" with scenarios {
  with_tool(() => {
    output = run(teso_and_ssese, "--confidence 99").stdout
    expect output.contains("\nTeso          70 ") and output.contains("at 99% confidence")
  })
}
