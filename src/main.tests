// These tests run the real main on a simulated machine.
import tasks
import server/scenarios { CommandResult, run_command, start_command, write_file }
import ./fixtures { rates_header, regions_header, targets_header }

pub data Files { regions: Text, rates: Text, targets: Text }

const file_names = "regions rates targets"

// A test takes all of its steps in one scene. If each run had its own, `--thorough` would damage
// only the first one's files.
pub fn with_tool(scene: fn()) { scenarios.run(main, autostart: false, scene) }

fn write_files(files: Files) {
  write_file("regions", files.regions)
  write_file("rates", files.rates)
  write_file("targets", files.targets)
}

pub fn run(files: Files, options: Str = "") -> CommandResult {
  write_files(files)
  run_command("{file_names} {options}")
}

// Neighbors all answer alike, so with a response from each of k of Teso's villages, the variance is
// 0.25 * (1/k - 1/100). It gives a margin of 10 points at 48.989 responses, or 54.432 villages.
// In fractions, 53.258 villages of 1.275 households are the cheapest way to that margin.
pub const teso_and_ssese = Files {
  regions: """
    {regions_header},max_villages
    Teso,100,9000,300,20.50,10%,80
    Ssese,2,1000,500,30,0%,
    """,
  rates: "{rates_header}\nnets,*,50%,1\n",
  targets: "{targets_header}\nnets,*,10%\n",
}

pub const acholi_and_karamoja = Files {
  regions: """
    {regions_header}
    Acholi,3000,360000,400000,20000,10%
    Karamoja,2200,240000,900000,25000,10%
    """,
  rates: "{rates_header}\nnets,*,60%,0.10\n",
  targets: "{targets_header}\nnets,*,10%\n",
}

test "a plan that was worked out by hand" with scenarios {
  stdout = """
    Sample sizes
    Region  Villages  Per village  Households  Expected responses
    Teso          55            1          55                  49
    Ssese          2            1           2                   2
    Total         57                       57                  51

    Costs
    Region     Travel  Interviews      Total
    Teso    16,500.00    1,127.50  17,627.50
    Ssese    1,000.00       60.00   1,060.00
    Total   17,500.00    1,187.50  18,687.50
    This is at most 1.40% above the cheapest plan that meets the targets.

    Margins of error, in points, at 95% confidence
    Indicator  Area      Margin   Limit
    nets       national   ±8.91    none
    nets       Teso       ±9.90  ±10.00
    nets       Ssese      ±0.00  ±10.00

    Targets that drive the budget
    Indicator  Area   Limit  Share of cost  Widened to  Would save
    nets       Teso  ±10.00          90.9%      ±11.00    1,602.50
    The minimum of two villages in each region takes 9.1%.

    """
  with_tool(() => { expect run(teso_and_ssese) == CommandResult { stdout } })
}

test "a higher confidence takes more villages" with scenarios {
  with_tool(() => {
    output = run(teso_and_ssese, "--confidence 99").stdout
    expect output.contains("\nTeso          70 ") and output.contains("at 99% confidence")
  })
}

test "each unreachable target is named, and its best possible margin is then accepted"
    with scenarios {
  stderr = """
    Refused: even the largest allowed sample misses these targets.
    Indicator  Area      Limit  Best possible
    nets       national  ±4.40          ±4.43
    nets       Teso      ±1.00          ±4.92
    Widen each limit to at least its best possible margin, or raise any caps on the sample.

    """
  too_tight = "{targets_header}\nnets,*,1%\nnets,national,4.4%\n"
  best_possible = "{targets_header}\nnets,*,4.92%\nnets,national,4.43%\n"
  with_tool(() => {
    expect run(Files { ..teso_and_ssese, targets: too_tight })
      == CommandResult { exit_code: 1, stderr }
    expect run(Files { ..teso_and_ssese, targets: best_possible }).stdout
      .contains("\nTeso          80 ")
  })
}

// Two households are approached and 0.8 are expected to respond.
test "a refusal says so when a best possible margin is too wide to be a limit" with scenarios {
  stderr = """
    Refused: even the largest allowed sample misses these targets.
    Indicator  Area   Limit  Best possible
    nets       Teso  ±10.00        ±109.57
    Widen each limit to at least its best possible margin, or raise any caps on the sample.
    A limit must be below ±100, so drop any target whose best margin stays at 100 or more.

    """
  regions = "{regions_header},max_villages,max_per_village\nTeso,100,900000,300,20,60%,2,1"
  rates = "{rates_header}\nnets,*,50%,0\n"
  with_tool(() => {
    expect run(Files { ..teso_and_ssese, regions, rates }) == CommandResult { exit_code: 1, stderr }
  })
}

test "bad input exits with 2, and says where it is" with scenarios {
  with_tool(() => {
    write_files(teso_and_ssese)
    expect run_command("regions rates x")
      == CommandResult { exit_code: 2, stderr: "allocate: x: no such file or folder\n" }
    expect run_command("regions rates").exit_code == 2
    expect run(teso_and_ssese, "--confidence 0.95").exit_code == 2

    rates = "{rates_header}\nnets,*,50%,2\n"
    stderr = "allocate: rates: line 2: icc is \"2\", but must be a number from 0 to 1\n"
    expect run(Files { ..teso_and_ssese, rates }) == CommandResult { exit_code: 2, stderr }
  })
}

test "a reader that goes away ends the tool with 141" with scenarios {
  with_tool(() => {
    write_files(teso_and_ssese)
    process = start_command(file_names)
    process.close_output()
    expect process.wait_for_exit(1m) == 141
  })
}

fn answer_to(files: [Text]) -> Text {
  regions = input.read_regions(files[0]) catch e { return "{e}" }
  indicators = input.read_rates(files[1], regions) catch e { return "{e}" }
  targets = input.read_targets(files[2], regions, indicators) catch e { return "{e}" }
  survey = Survey { regions, indicators, targets, z_score: 1.96 }
  found = allocation.allocate(survey) catch e { return report.refusal(survey, e) }
  report.plan(survey, found, 95)
}

// Changes one byte of a valid file, or cuts the file off there.
test "damaged input doesn't crash or hang the program" (file: u8, position: u16, new_byte: u8?) {
  var files: List<Text> = [teso_and_ssese.regions, teso_and_ssese.rates, teso_and_ssese.targets]
  var bytes = copy files[file % 3].bytes
  at = Int(position) % bytes.size
  if new_byte is some(byte) { bytes[at] = byte } else { bytes.truncate(at) }
  files[file % 3] = bytes.utf8_lossy()
  _ = tasks.isolated(
    limits: tasks.Limits { cpu: :total(1s), memory: 1 << 28 },
    () => answer_to(files).size,
  )
}

// The cases of the ticket on reports that mislead without warning.

fn line_break_in(file: Str, line: Int) -> CommandResult {
  stderr = "allocate: {file}: line {line}: a quote isn't closed on this line, "
    + "and a cell can't hold a line break. A ditto mark (\") counts as a quote\n"
  CommandResult { exit_code: 2, stderr }
}

test "ditto marks are refused in each file, at the row of the first" with scenarios {
  regions = """
    {regions_header},notes
    Acholi,3000,360000,400000,20000,10%,census
    Lango,2800,340000,450000,20000,10%,"
    Karamoja,2200,240000,900000,25000,10%,"

    """
  rates = "{rates_header},notes\nnets,*,60%,0.10,\"\nnets,Karamoja,40%,0.2,\"\n"
  targets = "indicator,region,notes,margin\r\nnets,national,donor,5%\r\n"
    + "nets,Acholi,\",4%\r\nnets,Karamoja,\",8%\r\n"
  with_tool(() => {
    expect run(Files { ..acholi_and_karamoja, regions }) == line_break_in("regions", 3)
    expect run(Files { ..acholi_and_karamoja, rates }) == line_break_in("rates", 2)
    expect run(Files { ..acholi_and_karamoja, targets }) == line_break_in("targets", 3)
  })
}

test "a row of totals is refused" with scenarios {
  (row, name) = each(
    ("Total,5200,600000,1300000,45000,10%", "Total"),
    (" GRAND TOTAL ,5200,600000,650000,22500,10%", "GRAND TOTAL"),
  )
  stderr = "allocate: regions: line 4: a region can't be named {name}. Remove any row of totals\n"
  targets = "{targets_header}\nnets,national,5%\n"
  regions = "{acholi_and_karamoja.regions}\n{row}\n"
  with_tool(() => {
    expect run(Files { ..acholi_and_karamoja, regions, targets })
      == CommandResult { exit_code: 2, stderr }
  })
}

test "a region may have Total in its name, and quoted cells on one line" with scenarios {
  row = `Total Hills,3000,"360,000",400000,20000,10%,"census, ""projected"""`
  stdout = """
    Sample sizes
    Region       Villages  Per village  Households  Expected responses
    Total Hills        15           16         240                 216
    Total              15                      240                 216

    Costs
    Region          Travel  Interviews       Total
    Total Hills  6,000,000   4,800,000  10,800,000
    Total        6,000,000   4,800,000  10,800,000
    This is at most 0.37% above the cheapest plan that meets the targets.

    Margins of error, in points, at 95% confidence
    Indicator  Area         Margin   Limit
    nets       national     ±10.00    none
    nets       Total Hills  ±10.00  ±10.00

    Targets that drive the budget
    Indicator  Area          Limit  Share of cost  Widened to  Would save
    nets       Total Hills  ±10.00          92.2%      ±11.00   1,700,000
    The minimum of two villages in each region takes 7.8%.

    """
  regions = "{regions_header},notes\n{row}\n"
  with_tool(() => {
    expect run(Files { ..acholi_and_karamoja, regions }) == CommandResult { stdout }
  })
}
