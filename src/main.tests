// These tests run the real main on a simulated machine.
import tasks
import server/scenarios { CommandResult, run_command, start_command, write_file }
import ./fixtures { rates_header, regions_header, targets_header }
import ./printed { note_in, rows_under }

pub data Files { regions: Text, rates: Text, targets: Text }

const file_names = "regions rates targets"

// A test takes all of its steps in one scene. If each run had its own, `--thorough` would damage
// only the first one's files.
pub fn with_tool(scene: fn()) { scenarios.run(main, autostart: false, scene) }

fn write_files(files: Files) {
  write_file("regions", files.regions)
  write_file("rates", files.rates)
  write_file("targets", files.targets)
}

pub fn run(files: Files, options: Str = "") -> CommandResult {
  write_files(files)
  run_command("{file_names} {options}")
}

// Neighbors all answer alike, so with a response from each of k of Teso's villages, the variance is
// 0.25 * (1/k - 1/100). It gives a margin of 10 points at 48.989 responses, or 54.432 villages.
// In fractions, 53.258 villages of 1.275 households are the cheapest way to that margin.
const teso_and_ssese = Files {
  regions: """
    {regions_header},max_villages
    Teso,100,9000,300,20.50,10%,80
    Ssese,2,1000,500,30,0%,
    """,
  rates: "{rates_header}\nnets,*,50%,1\n",
  targets: "{targets_header}\nnets,*,10%\n",
}

pub const acholi_and_karamoja = Files {
  regions: """
    {regions_header}
    Acholi,3000,360000,400000,20000,10%
    Karamoja,2200,240000,900000,25000,10%
    """,
  rates: "{rates_header}\nnets,*,60%,0.10\n",
  targets: "{targets_header}\nnets,*,10%\n",
}

test "a plan that was worked out by hand" with scenarios {
  stdout = """
    Sample sizes
    Region  Villages  Per village  Households  Expected responses
    Teso          55            1          55                  49
    Ssese          2            1           2                   2
    Total         57                       57                  51

    Costs
    Region     Travel  Interviews      Total
    Teso    16,500.00    1,127.50  17,627.50
    Ssese    1,000.00       60.00   1,060.00
    Total   17,500.00    1,187.50  18,687.50
    This is at most 1.40% above the cheapest plan that meets the targets.

    Margins of error, in points, at 95% confidence
    Indicator  Area      Margin   Limit
    nets       national   ±8.91    none
    nets       Teso       ±9.90  ±10.00
    nets       Ssese      ±0.00  ±10.00

    Targets that drive the budget
    Indicator  Area   Limit  Share of cost  Widened to  Would save
    nets       Teso  ±10.00          90.9%      ±11.00    1,602.50
    The minimum of two villages in each region takes 9.1%.

    """
  with_tool(() => { expect run(teso_and_ssese) == CommandResult { stdout } })
}

test "a higher confidence takes more villages" with scenarios {
  with_tool(() => {
    output = run(teso_and_ssese, "--confidence 99").stdout
    expect output.contains("\nTeso          70 ") and output.contains("at 99% confidence")
  })
}

test "each unreachable target is named, and its best possible margin is then accepted"
    with scenarios {
  stderr = """
    Refused: even the largest allowed sample misses these targets.
    Indicator  Area      Limit  Best possible
    nets       national  ±4.40          ±4.43
    nets       Teso      ±1.00          ±4.92
    Widen each limit to at least its best possible margin, or raise any caps on the sample.

    """
  too_tight = "{targets_header}\nnets,*,1%\nnets,national,4.4%\n"
  best_possible = "{targets_header}\nnets,*,4.92%\nnets,national,4.43%\n"
  with_tool(() => {
    expect run(Files { ..teso_and_ssese, targets: too_tight })
      == CommandResult { exit_code: 1, stderr }
    expect run(Files { ..teso_and_ssese, targets: best_possible }).stdout
      .contains("\nTeso          80 ")
  })
}

// Two households are approached and 0.8 are expected to respond.
test "a refusal says so when a best possible margin is too wide to be a limit" with scenarios {
  stderr = """
    Refused: even the largest allowed sample misses these targets.
    Indicator  Area   Limit  Best possible
    nets       Teso  ±10.00        ±109.57
    Widen each limit to at least its best possible margin, or raise any caps on the sample.
    A limit must be below ±100, so drop any target whose best margin stays at 100 or more.

    """
  regions = "{regions_header},max_villages,max_per_village\nTeso,100,900000,300,20,60%,2,1"
  rates = "{rates_header}\nnets,*,50%,0\n"
  with_tool(() => {
    expect run(Files { ..teso_and_ssese, regions, rates }) == CommandResult { exit_code: 1, stderr }
  })
}

test "bad input exits with 2, and says where it is" with scenarios {
  with_tool(() => {
    write_files(teso_and_ssese)
    expect run_command("regions rates x")
      == CommandResult { exit_code: 2, stderr: "allocate: x: no such file or folder\n" }
    expect run_command("regions rates").exit_code == 2
    expect run(teso_and_ssese, "--confidence 0.95").exit_code == 2

    rates = "{rates_header}\nnets,*,50%,2\n"
    stderr = "allocate: rates: line 2: icc is \"2\", but must be a number from 0 to 1\n"
    expect run(Files { ..teso_and_ssese, rates }) == CommandResult { exit_code: 2, stderr }
  })
}

test "a reader that goes away ends the tool with 141" with scenarios {
  with_tool(() => {
    write_files(teso_and_ssese)
    process = start_command(file_names)
    process.close_output()
    expect process.wait_for_exit(1m) == 141
  })
}

fn answer_to(files: [Text]) -> Text {
  regions = input.read_regions(files[0]) catch e { return "{e}" }
  indicators = input.read_rates(files[1], regions) catch e { return "{e}" }
  targets = input.read_targets(files[2], regions, indicators) catch e { return "{e}" }
  survey = Survey { regions, indicators, targets, z_score: 1.96 }
  found = allocation.allocate(survey) catch e { return report.refusal(survey, e) }
  report.plan(survey, found, 95)
}

// Changes one byte of a valid file, or cuts the file off there.
test "damaged input doesn't crash or hang the program" (file: u8, position: u16, new_byte: u8?) {
  var files: List<Text> = [teso_and_ssese.regions, teso_and_ssese.rates, teso_and_ssese.targets]
  var bytes = copy files[file % 3].bytes
  at = Int(position) % bytes.size
  if new_byte is some(byte) { bytes[at] = byte } else { bytes.truncate(at) }
  files[file % 3] = bytes.utf8_lossy()
  _ = tasks.isolated(
    limits: tasks.Limits { cpu: :total(1s), memory: 1 << 28 },
    () => answer_to(files).size,
  )
}

// The cases of the ticket on reports that mislead without warning.

fn line_break_in(file: Str, line: Int) -> CommandResult {
  stderr = "allocate: {file}: line {line}: a quote isn't closed on this line, "
    + "and a cell can't hold a line break. A ditto mark (\") counts as a quote\n"
  CommandResult { exit_code: 2, stderr }
}

test "ditto marks are refused in each file, at the row of the first" with scenarios {
  regions = """
    {regions_header},notes
    Acholi,3000,360000,400000,20000,10%,census
    Lango,2800,340000,450000,20000,10%,"
    Karamoja,2200,240000,900000,25000,10%,"

    """
  rates = "{rates_header},notes\nnets,*,60%,0.10,\"\nnets,Karamoja,40%,0.2,\"\n"
  targets = "indicator,region,notes,margin\r\nnets,national,donor,5%\r\n"
    + "nets,Acholi,\",4%\r\nnets,Karamoja,\",8%\r\n"
  with_tool(() => {
    expect run(Files { ..acholi_and_karamoja, regions }) == line_break_in("regions", 3)
    expect run(Files { ..acholi_and_karamoja, rates }) == line_break_in("rates", 2)
    expect run(Files { ..acholi_and_karamoja, targets }) == line_break_in("targets", 3)
  })
}

test "a row of totals is refused" with scenarios {
  (row, name) = each(
    ("Total,5200,600000,1300000,45000,10%", "Total"),
    (" GRAND TOTAL ,5200,600000,650000,22500,10%", "GRAND TOTAL"),
  )
  stderr = "allocate: regions: line 4: a region can't be named {name}. Remove any row of totals\n"
  targets = "{targets_header}\nnets,national,5%\n"
  regions = "{acholi_and_karamoja.regions}\n{row}\n"
  with_tool(() => {
    expect run(Files { ..acholi_and_karamoja, regions, targets })
      == CommandResult { exit_code: 2, stderr }
  })
}

test "a region may have Total in its name, and quoted cells on one line" with scenarios {
  row = `Total Hills,3000,"360,000",400000,20000,10%,"census, ""projected"""`
  stdout = """
    Sample sizes
    Region       Villages  Per village  Households  Expected responses
    Total Hills        15           16         240                 216
    Total              15                      240                 216

    Costs
    Region          Travel  Interviews       Total
    Total Hills  6,000,000   4,800,000  10,800,000
    Total        6,000,000   4,800,000  10,800,000
    This is at most 0.37% above the cheapest plan that meets the targets.

    Margins of error, in points, at 95% confidence
    Indicator  Area         Margin   Limit
    nets       national     ±10.00    none
    nets       Total Hills  ±10.00  ±10.00

    Targets that drive the budget
    Indicator  Area          Limit  Share of cost  Widened to  Would save
    nets       Total Hills  ±10.00          92.2%      ±11.00   1,700,000
    The minimum of two villages in each region takes 7.8%.

    """
  regions = "{regions_header},notes\n{row}\n"
  with_tool(() => {
    expect run(Files { ..acholi_and_karamoja, regions }) == CommandResult { stdout }
  })
}

test "the cost of the unlisted targets is given for each indicator" with scenarios {
  var regions = "{regions_header}\n"
  for number in 1..=16 {
    travel = if number <= 11 { 1_020_000 - 20_000 * number } else { 100_000 }
    regions += "D{number},500,75000,{travel},20000,10%\n"
  }

  rates = "{rates_header}\nwater,*,75%,0.3\nnets,*,50%,0.05\n"
  targets = "{targets_header}\nwater,*,10%\nnets,*,7%\n"
  stdout = """
    Sample sizes
    Region  Villages  Per village  Households  Expected responses
    D1            25           14         350                 315
    D2            25           14         350                 315
    D3            25           14         350                 315
    D4            25           14         350                 315
    D5            25           14         350                 315
    D6            25           14         350                 315
    D7            25           14         350                 315
    D8            25           14         350                 315
    D9            25           14         350                 315
    D10           25           14         350                 315
    D11           25           14         350                 315
    D12           30           10         300                 270
    D13           30           10         300                 270
    D14           30           10         300                 270
    D15           30           10         300                 270
    D16           30           10         300                 270
    Total        425                    5,350               4,815

    Costs
    Region       Travel   Interviews        Total
    D1       25,000,000    7,000,000   32,000,000
    D2       24,500,000    7,000,000   31,500,000
    D3       24,000,000    7,000,000   31,000,000
    D4       23,500,000    7,000,000   30,500,000
    D5       23,000,000    7,000,000   30,000,000
    D6       22,500,000    7,000,000   29,500,000
    D7       22,000,000    7,000,000   29,000,000
    D8       21,500,000    7,000,000   28,500,000
    D9       21,000,000    7,000,000   28,000,000
    D10      20,500,000    7,000,000   27,500,000
    D11      20,000,000    7,000,000   27,000,000
    D12       3,000,000    6,000,000    9,000,000
    D13       3,000,000    6,000,000    9,000,000
    D14       3,000,000    6,000,000    9,000,000
    D15       3,000,000    6,000,000    9,000,000
    D16       3,000,000    6,000,000    9,000,000
    Total   262,500,000  107,000,000  369,500,000
    This is at most 1.43% above the cheapest plan that meets the targets.

    Margins of error, in points, at 95% confidence
    Indicator  Area      Margin   Limit
    water      national   ±2.44    none
    water      D1         ±9.94  ±10.00
    water      D2         ±9.94  ±10.00
    water      D3         ±9.94  ±10.00
    water      D4         ±9.94  ±10.00
    water      D5         ±9.94  ±10.00
    water      D6         ±9.94  ±10.00
    water      D7         ±9.94  ±10.00
    water      D8         ±9.94  ±10.00
    water      D9         ±9.94  ±10.00
    water      D10        ±9.94  ±10.00
    water      D11        ±9.94  ±10.00
    water      D12        ±9.34  ±10.00
    water      D13        ±9.34  ±10.00
    water      D14        ±9.34  ±10.00
    water      D15        ±9.34  ±10.00
    water      D16        ±9.34  ±10.00
    nets       national   ±1.73    none
    nets       D1         ±6.88   ±7.00
    nets       D2         ±6.88   ±7.00
    nets       D3         ±6.88   ±7.00
    nets       D4         ±6.88   ±7.00
    nets       D5         ±6.88   ±7.00
    nets       D6         ±6.88   ±7.00
    nets       D7         ±6.88   ±7.00
    nets       D8         ±6.88   ±7.00
    nets       D9         ±6.88   ±7.00
    nets       D10        ±6.88   ±7.00
    nets       D11        ±6.88   ±7.00
    nets       D12        ±7.00   ±7.00
    nets       D13        ±7.00   ±7.00
    nets       D14        ±7.00   ±7.00
    nets       D15        ±7.00   ±7.00
    nets       D16        ±7.00   ±7.00

    Targets that drive the budget
    Indicator  Area   Limit  Share of cost  Widened to  Would save
    water      D1    ±10.00           7.4%      ±11.00   4,000,000
    water      D2    ±10.00           7.2%      ±11.00   3,900,000
    water      D3    ±10.00           7.0%      ±11.00   3,800,000
    water      D4    ±10.00           6.8%      ±11.00   3,700,000
    water      D5    ±10.00           6.7%      ±11.00   3,600,000
    water      D6    ±10.00           6.5%      ±11.00   3,500,000
    water      D7    ±10.00           6.3%      ±11.00   3,400,000
    water      D8    ±10.00           6.2%      ±11.00   3,300,000
    water      D9    ±10.00           6.0%      ±11.00   3,200,000
    water      D10   ±10.00           5.8%      ±11.00   3,100,000
    Other targets for nets take 22.7% of the cost.
    Other targets for water take 5.6% of the cost.
    The minimum of two villages in each region takes 5.8%.

    """
  with_tool(() => {
    expect run(Files { regions, rates, targets }) == CommandResult { stdout }
  })
}

test "a target with no share is listed if widening it saves, with or without a budget"
    with scenarios {
  island = Files {
    regions: "{regions_header}\nIsland,20,2000,20000,25000,0%\n",
    rates: "{rates_header}\nnets,*,60%,0.05\nwater,*,30%,0.4\n",
    targets: "{targets_header},firm\nnets,*,10%,yes\nwater,*,7.5%,yes\n",
  }

  stdout = """
    Sample sizes
    Region  Villages  Per village  Households  Expected responses
    Island        20            5         100                 100
    Total         20                      100                 100

    Costs
    Region   Travel  Interviews      Total
    Island  400,000   2,500,000  2,900,000
    Total   400,000   2,500,000  2,900,000
    This is at most 16.11% above the cheapest plan that meets the targets.

    Margins of error, in points, at 95% confidence
    Indicator  Area      Margin   Limit
    nets       national   ±9.13    none
    nets       Island     ±9.13  ±10.00
    water      national   ±6.79    none
    water      Island     ±6.79   ±7.50

    Targets that drive the budget
    Indicator  Area     Limit  Share of cost  Widened to  Would save
    nets       Island  ±10.00          96.9%      ±11.00           0
    water      Island   ±7.50           0.0%       ±8.25     145,000
    The minimum of two villages in each region takes 3.1%.

    """
  with_tool(() => {
    expect run(island) == CommandResult { stdout }
    expect rows_under(run(island, "--budget 10,000,000,000").stdout, "Targets that drive")
      == rows_under(stdout, "Targets that drive")
  })
}

test "the report accounts for the cost that no listed target drives" with scenarios {
  targets = "{targets_header}\nnets,*,99%\n"
  with_tool(() => {
    expect run(Files { ..teso_and_ssese, targets }).stdout.ends_with(
      "budget\nNone stands out.\nThe minimum of two villages in each region takes 100.0%.\n"
    )

    // Each of twelve regions takes 49 villages, of which two are its minimum.
    var regions = "{regions_header}\n"
    for at in 0..12 { regions += "r{at},100,9000,300,20,0%\n" }
    rows = rows_under(run(Files { ..teso_and_ssese, regions }).stdout, "Targets that drive")
    expect rows.size == 12 and rows[..10].all(row => row[3] == "8.0%")
    expect rows[10].join(" ") == "Other targets for nets take 16.0% of the cost."
    expect rows[11].last() == "4.1%."
  })
}
