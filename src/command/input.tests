// Worked examples of files that are read as they were meant, or refused.
import server/scenarios { CommandResult }
import ../fixtures { rates_header, regions_header, targets_header }
import ../main { Files, acholi_and_karamoja, run, with_tool }

test "a spreadsheet's export is read, whatever its order of columns, letter case and padding"
    with scenarios {
  region_lines = [
    "\u{feff}Households, Region ,Villages,Nonresponse,Village_Cost,Household_Cost,Max_Villages,Notes,",
    `"360,000",Acholi,"3,000",10.000%,"400,000","20,000",5000,a cap above what exists,`,
    `,,,,,,,,`,
    `"240,000", Karamoja ,"2,200",10%,"900,000.00","25,000",,,`,
  ]
  files = Files {
    regions: region_lines.join("\r\n") + "\r\n",
    rates: "Region,Indicator,ICC,Rate\r\nKARAMOJA,Nets,0.12,40%\r\n*,nets,0.1,60%\r\n",
    targets: "Margin,Indicator,Region\r\n12%,NETS,karamoja\r\n10%,nets,*\r\n",
  }

  stdout = """
    Sample sizes
    Region    Villages  Per village  Households  Expected responses
    Acholi          15           16         240                 216
    Karamoja        11           19         209                 188
    Total           26                      449                 404

    Costs
    Region        Travel  Interviews       Total
    Acholi     6,000,000   4,800,000  10,800,000
    Karamoja   9,900,000   5,225,000  15,125,000
    Total     15,900,000  10,025,000  25,925,000
    This is at most 0.37% above the cheapest plan that meets the targets.

    Margins of error, in points, at 95% confidence
    Indicator  Area      Margin   Limit
    Nets       national   ±7.69    none
    Nets       Acholi    ±10.00  ±10.00
    Nets       Karamoja  ±11.99  ±12.00

    Targets that drive the budget
    Indicator  Area       Limit  Share of cost  Widened to  Would save
    Nets       Karamoja  ±12.00          51.2%      ±13.20   2,525,000
    Nets       Acholi    ±10.00          38.4%      ±11.00   1,700,000
    The minimum of two villages in each region takes 10.4%.

    """
  with_tool(() => { expect run(files) == CommandResult { stdout } })
}

test "a misspelled column is refused, so that its cap isn't lost" with scenarios {
  regions = """
    {regions_header},max_vilages,max_per_village
    Acholi,3000,360000,400000,20000,10%,,
    Karamoja,2200,240000,900000,25000,10%,20,
    """
  stderr = "allocate: regions: the column \"max_vilages\" is unknown\n"
  with_tool(() => {
    expect run(Files { ..acholi_and_karamoja, regions }) == CommandResult { exit_code: 2, stderr }
  })
}

fn line_break_in(file: Str, line: Int) -> CommandResult {
  stderr = "allocate: {file}: line {line}: a quote isn't closed on this line, "
    + "and a cell can't hold a line break. A ditto mark (\") counts as a quote\n"
  CommandResult { exit_code: 2, stderr }
}

test "ditto marks are refused in each file, at the row of the first" with scenarios {
  regions = """
    {regions_header},notes
    Acholi,3000,360000,400000,20000,10%,census
    Lango,2800,340000,450000,20000,10%,"
    Karamoja,2200,240000,900000,25000,10%,"

    """
  rates = "{rates_header},notes\nnets,*,60%,0.10,\"\nnets,Karamoja,40%,0.2,\"\n"
  targets = "indicator,region,notes,margin\r\nnets,national,donor,5%\r\n"
    + "nets,Acholi,\",4%\r\nnets,Karamoja,\",8%\r\n"
  with_tool(() => {
    expect run(Files { ..acholi_and_karamoja, regions }) == line_break_in("regions", 3)
    expect run(Files { ..acholi_and_karamoja, rates }) == line_break_in("rates", 2)
    expect run(Files { ..acholi_and_karamoja, targets }) == line_break_in("targets", 3)
  })
}

test "a row of totals is refused" with scenarios {
  (row, name) = each(
    ("Total,5200,600000,1300000,45000,10%", "Total"),
    (" GRAND TOTAL ,5200,600000,650000,22500,10%", "GRAND TOTAL"),
  )
  stderr = "allocate: regions: line 4: a region can't be named {name}. Remove any row of totals\n"
  targets = "{targets_header}\nnets,national,5%\n"
  regions = "{acholi_and_karamoja.regions}\n{row}\n"
  with_tool(() => {
    expect run(Files { ..acholi_and_karamoja, regions, targets })
      == CommandResult { exit_code: 2, stderr }
  })
}

test "a region may have Total in its name, and quoted cells on one line" with scenarios {
  row = `Total Hills,3000,"360,000",400000,20000,10%,"census, ""projected"""`
  stdout = """
    Sample sizes
    Region       Villages  Per village  Households  Expected responses
    Total Hills        15           16         240                 216
    Total              15                      240                 216

    Costs
    Region          Travel  Interviews       Total
    Total Hills  6,000,000   4,800,000  10,800,000
    Total        6,000,000   4,800,000  10,800,000
    This is at most 0.37% above the cheapest plan that meets the targets.

    Margins of error, in points, at 95% confidence
    Indicator  Area         Margin   Limit
    nets       national     ±10.00    none
    nets       Total Hills  ±10.00  ±10.00

    Targets that drive the budget
    Indicator  Area          Limit  Share of cost  Widened to  Would save
    nets       Total Hills  ±10.00          92.2%      ±11.00   1,700,000
    The minimum of two villages in each region takes 7.8%.

    """
  regions = "{regions_header},notes\n{row}\n"
  with_tool(() => {
    expect run(Files { ..acholi_and_karamoja, regions }) == CommandResult { stdout }
  })
}
