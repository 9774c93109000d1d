// Worked examples of files that are read as they were meant, or refused.
import server/scenarios { CommandResult }
import ../fixtures { rates_header, regions_header, targets_header }
import ../main { Files, acholi_and_karamoja, run, with_tool }

fn line_break_in(file: Str, line: Int) -> CommandResult {
  stderr = "allocate: {file}: line {line}: a quote isn't closed on this line, "
    + "and a cell can't hold a line break. A ditto mark (\") counts as a quote\n"
  CommandResult { exit_code: 2, stderr }
}

test "ditto marks are refused in each file, at the row of the first" with scenarios {
  regions = """
    {regions_header},notes
    Acholi,3000,360000,400000,20000,10%,census
    Lango,2800,340000,450000,20000,10%,"
    Karamoja,2200,240000,900000,25000,10%,"

    """
  rates = "{rates_header},notes\nnets,*,60%,0.10,\"\nnets,Karamoja,40%,0.2,\"\n"
  targets = "indicator,region,notes,margin\r\nnets,national,donor,5%\r\n"
    + "nets,Acholi,\",4%\r\nnets,Karamoja,\",8%\r\n"
  with_tool(() => {
    expect run(Files { ..acholi_and_karamoja, regions }) == line_break_in("regions", 3)
    expect run(Files { ..acholi_and_karamoja, rates }) == line_break_in("rates", 2)
    expect run(Files { ..acholi_and_karamoja, targets }) == line_break_in("targets", 3)
  })
}

test "a row of totals is refused" with scenarios {
  (row, name) = each(
    ("Total,5200,600000,1300000,45000,10%", "Total"),
    (" GRAND TOTAL ,5200,600000,650000,22500,10%", "GRAND TOTAL"),
  )
  stderr = "allocate: regions: line 4: a region can't be named {name}. Remove any row of totals\n"
  targets = "{targets_header}\nnets,national,5%\n"
  regions = "{acholi_and_karamoja.regions}\n{row}\n"
  with_tool(() => {
    expect run(Files { ..acholi_and_karamoja, regions, targets })
      == CommandResult { exit_code: 2, stderr }
  })
}

test "a region may have Total in its name, and quoted cells on one line" with scenarios {
  row = `Total Hills,3000,"360,000",400000,20000,10%,"census, ""projected"""`
  stdout = """
    Sample sizes
    Region       Villages  Per village  Households  Expected responses
    Total Hills        15           16         240                 216
    Total              15                      240                 216

    Costs
    Region          Travel  Interviews       Total
    Total Hills  6,000,000   4,800,000  10,800,000
    Total        6,000,000   4,800,000  10,800,000
    This is at most 0.37% above the cheapest plan that meets the targets.

    Margins of error, in points, at 95% confidence
    Indicator  Area         Margin   Limit
    nets       national     ±10.00    none
    nets       Total Hills  ±10.00  ±10.00

    Targets that drive the budget
    Indicator  Area          Limit  Share of cost  Widened to  Would save
    nets       Total Hills  ±10.00          92.2%      ±11.00   1,700,000
    The minimum of two villages in each region takes 7.8%.

    """
  regions = "{regions_header},notes\n{row}\n"
  with_tool(() => {
    expect run(Files { ..acholi_and_karamoja, regions }) == CommandResult { stdout }
  })
}
