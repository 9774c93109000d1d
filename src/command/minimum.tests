// Worked examples of `--min-villages`, and of the note on regions that can't have it.
import server/scenarios { CommandResult, run_command }
import ../fixtures { rates_header, regions_header, targets_header }
import ../main { Files, acholi_and_karamoja, fewer_nets_in_karamoja, run, with_tool }
import ../printed { note_in, rows_under }

// Neighbors are hardly alike in Karamoja, so its target needs only three villages.
const few_villages_needed = Files {
  ..acholi_and_karamoja,
  rates: "{rates_header}\nbed net use,Acholi,60%,0.10\nbed net use,Karamoja,60%,0.01\n",
  targets: "{targets_header}\nbed net use,*,10%\n",
}

test "a minimum of 2 is the default" with scenarios {
  stdout = """
    Sample sizes
    Region    Villages  Per village  Households  Expected responses
    Acholi          15           16         240                 216
    Karamoja         3           49         147                 132
    Total           18                      387                 348

    Costs
    Region       Travel  Interviews       Total
    Acholi    6,000,000   4,800,000  10,800,000
    Karamoja  2,700,000   3,675,000   6,375,000
    Total     8,700,000   8,475,000  17,175,000
    This is at most 0.88% above the cheapest plan that meets the targets.

    Margins of error, in points, at 95% confidence
    Indicator    Area      Margin   Limit
    bed net use  national   ±7.21    none
    bed net use  Acholi    ±10.00  ±10.00
    bed net use  Karamoja   ±9.99  ±10.00

    Targets that drive the budget
    Indicator    Area       Limit  Share of cost  Widened to  Would save
    bed net use  Acholi    ±10.00          58.0%      ±11.00   1,700,000
    bed net use  Karamoja  ±10.00          26.3%      ±11.00   1,175,000
    The minimum of two villages in each region takes 15.7%.

    """
  with_tool(() => {
    expect run(few_villages_needed, "--min-villages 2") == CommandResult { stdout }
    expect run(few_villages_needed) == CommandResult { stdout }
  })
}

test "the villages that a minimum adds save interviews" with scenarios {
  stdout = """
    Sample sizes
    Region    Villages  Per village  Households  Expected responses
    Acholi          15           16         240                 216
    Karamoja        12           10         120                 108
    Total           27                      360                 324

    Costs
    Region        Travel  Interviews       Total
    Acholi     6,000,000   4,800,000  10,800,000
    Karamoja  10,800,000   3,000,000  13,800,000
    Total     16,800,000   7,800,000  24,600,000
    This is at most 1.21% above the cheapest plan that meets the targets.

    Margins of error, in points, at 95% confidence
    Indicator    Area      Margin   Limit
    bed net use  national   ±7.13    none
    bed net use  Acholi    ±10.00  ±10.00
    bed net use  Karamoja   ±9.61  ±10.00

    Targets that drive the budget
    Indicator    Area       Limit  Share of cost  Widened to  Would save
    bed net use  Acholi    ±10.00          23.4%      ±11.00   1,700,000
    bed net use  Karamoja  ±10.00          11.0%      ±11.00     600,000
    The minimum of 12 villages in each region takes 65.6%.

    """
  with_tool(() => {
    expect run(few_villages_needed, "--min-villages 12") == CommandResult { stdout }
  })
}

test "a region with no target gets the minimum too" with scenarios {
  stdout = """
    Sample sizes
    Region    Villages  Per village  Households  Expected responses
    Acholi          25            6         150                 135
    Karamoja        25            1          25                  22
    Total           50                      175                 157

    Costs
    Region        Travel  Interviews       Total
    Acholi    10,000,000   3,000,000  13,000,000
    Karamoja  22,500,000     625,000  23,125,000
    Total     32,500,000   3,625,000  36,125,000
    This is at most 0.18% above the cheapest plan that meets the targets.

    Margins of error, in points, at 95% confidence
    Indicator    Area      Margin   Limit
    bed net use  national  ±10.06    none
    bed net use  Acholi     ±9.94  ±10.00
    bed net use  Karamoja  ±20.25    none

    Targets that drive the budget
    Indicator    Area     Limit  Share of cost  Widened to  Would save
    bed net use  Acholi  ±10.00           6.9%      ±11.00     500,000
    The minimum of 25 villages in each region takes 93.1%.

    """
  targets = "{targets_header}\nbed net use,Acholi,10%\n"
  with_tool(() => {
    expect run(Files { ..few_villages_needed, targets }, "--min-villages 25")
      == CommandResult { stdout }
  })
}

test "a short budget keeps the minimum" with scenarios {
  stdout = """
    Budget
     Available       Spent     Left  Scale
    22,000,000  21,840,000  160,000   112%

    Sample sizes
    Region    Villages  Per village  Households  Expected responses
    Acholi          12           16         192                 172
    Karamoja        12            8          96                  86
    Total           24                      288                 258

    Costs
    Region        Travel  Interviews       Total
    Acholi     4,800,000   3,840,000   8,640,000
    Karamoja  10,800,000   2,400,000  13,200,000
    Total     15,600,000   6,240,000  21,840,000
    This is at most 1.41% above the cheapest plan that meets the targets.

    Margins of error, in points, at 95% confidence
    Indicator    Area      Margin   Limit   Asked
    bed net use  national   ±7.95    none    none
    bed net use  Acholi    ±11.19  ±11.20  ±10.00
    bed net use  Karamoja  ±10.65  ±11.20  ±10.00

    Targets that drive the budget
    Indicator    Area       Limit  Share of cost  Widened to  Would save
    bed net use  Acholi    ±11.20          16.5%      ±12.32   1,200,000
    bed net use  Karamoja  ±11.20           9.6%      ±12.32     600,000
    The minimum of 12 villages in each region takes 73.9%.

    """
  with_tool(() => {
    expect run(few_villages_needed, "--min-villages 12 --budget 22,000,000")
      == CommandResult { stdout }
  })
}

test "a budget that's too small for the minimum is refused" with scenarios {
  stderr = "Refused: the budget is too small. "
    + "A plan with the firm targets and 12 villages in each region needs 16,140,000.\n"
  with_tool(() => {
    expect run(few_villages_needed, "--min-villages 12 --budget 16,000,000")
      == CommandResult { exit_code: 1, stderr }
    expect run(few_villages_needed, "--min-villages 12 --budget 16,140,000").exit_code == 0
  })
}

test "an unreachable target gets the usual refusal, whatever the minimum" with scenarios {
  targets = "{targets_header}\nbed net use,Acholi,10%\nbed net use,Karamoja,0.01%\n"
  files = Files { ..few_villages_needed, targets }
  count = each("12", "1,000,000,000")
  with_tool(() => {
    refusal = run(files, "--min-villages {count}")
    expect refusal.exit_code == 1 and refusal.stdout == "" and refusal.stderr.contains("Karamoja")
    expect refusal == run(files)
  })
}

test "a minimum in the thousands is printed with commas" with scenarios {
  option = "--min-villages {each("1200", "1,200")}"
  with_tool(() => {
    expect run(few_villages_needed, option).stdout
      .ends_with(" of 1,200 villages in each region takes 100.0%.\n")
    expect run(few_villages_needed, "{option} --budget 1").stderr
      .contains(" and 1,200 villages in each region ")
  })
}

test "a region that can't have the minimum gets all that it may, and is named" with scenarios {
  regions = """
    {regions_header},max_villages
    Acholi,20,2400,400000,20000,10%,
    Karamoja,2200,240000,900000,25000,10%,12
    """
  note = """
    Note: these regions get fewer than 21 villages, since no more exist or are allowed.
    Region    Villages
    Acholi          20
    Karamoja        12

    """
  files = Files { ..few_villages_needed, regions }
  with_tool(() => {
    outcome = run(files, "--min-villages 21")
    expect outcome.exit_code == 0 and outcome.stderr == "" and note_in(outcome.stdout) == note
    expect rows_under(outcome.stdout, "Sample sizes").map(row => row[1]) == ["20", "12", "32"]
    enough = run(files, "--min-villages 12")
    expect enough.stderr == "" and note_in(enough.stdout) == ""

    // That's 20 villages at 420,000 and 12 at 925,000.
    refusal = "Refused: the budget is too small. "
      + "A plan with the firm targets and 21 villages in each region needs 19,500,000.\n"
    expect run(files, "--min-villages 21 --budget 1")
      == CommandResult { exit_code: 1, stderr: refusal + note }
  })
}

const karamoja_capped = """
  {regions_header},max_villages
  Acholi,3000,360000,400000,20000,10%,
  Karamoja,2200,240000,900000,25000,10%,20
  """

test "a saved report ends with the regions that can't have the minimum" with scenarios {
  stdout = """
    Sample sizes
    Region    Villages  Per village  Households  Expected responses
    Acholi          25            6         150                 135
    Karamoja        20            9         180                 162
    Total           45                      330                 297

    Costs
    Region        Travel  Interviews       Total
    Acholi    10,000,000   3,000,000  13,000,000
    Karamoja  18,000,000   4,500,000  22,500,000
    Total     28,000,000   7,500,000  35,500,000
    This is at most 0.78% above the cheapest plan that meets the targets.

    Margins of error, in points, at 95% confidence
    Indicator  Area      Margin   Limit
    nets       national   ±7.15    none
    nets       Acholi     ±9.94  ±10.00
    nets       Karamoja   ±9.88  ±10.00

    Targets that drive the budget
    Indicator  Area       Limit  Share of cost  Widened to  Would save
    nets       Karamoja  ±10.00          11.3%      ±11.00   1,000,000
    nets       Acholi    ±10.00           7.0%      ±11.00     500,000
    The minimum of 25 villages in each region takes 81.7%.
    Note: these regions get fewer than 25 villages, since no more exist or are allowed.
    Region    Villages
    Karamoja        20

    """
  with_tool(() => {
    expect run(Files { ..acholi_and_karamoja, regions: karamoja_capped }, "--min-villages 25")
      == CommandResult { stdout }
  })
}

test "a budget's refusal ends with the regions that can't have the minimum" with scenarios {
  files = Files { ..fewer_nets_in_karamoja, regions: karamoja_capped }
  stderr = """
    Refused: the budget is too small. A plan with the firm targets and 25 villages in each region needs 29,000,000.
    Note: these regions get fewer than 25 villages, since no more exist or are allowed.
    Region    Villages
    Karamoja        20

    """
  with_tool(() => {
    expect run(files, "--min-villages 25 --budget 20,000,000")
      == CommandResult { exit_code: 1, stderr }
  })
}

test "a bad minimum is bad input, and the message names the option" with scenarios {
  count = each("1", "12.5", "12.0", "0", "-12", "1,2", "1,000,000,001", "1e3", "two", "")
  with_tool(() => {
    outcome = run(few_villages_needed, "--min-villages={count}")
    expect outcome.exit_code == 2 and outcome.stdout == ""
    expect outcome.stderr.contains("--min-villages")
      and outcome.stderr.contains("from 2 to a billion")
  })
}

test "the help shows --min-villages" with scenarios {
  with_tool(() => {
    expect run_command("--help").stdout.contains("--min-villages N")
  })
}
