// These tests run the real main on a simulated machine.
import tasks
import server/scenarios { CommandResult, run_command, start_command, write_file }

// Neighbors all answer alike, so the variance in n of Teso's villages is 0.25 * (1/n - 1/100). It
// gives a margin of 10 points at 48.989 villages.
const regions_file = """
  region,villages,households,village_cost,household_cost,nonresponse,max_villages
  Teso,100,9000,300,20.50,10%,80
  Ssese,2,1000,500,30,0%,
  """

const rates_file = "indicator,region,rate,icc\nnets,*,50%,1\n"
const targets_file = "indicator,region,margin\nnets,*,10%\n"
const arguments = "regions rates targets"

fn with_tool(scene: fn()) {
  scenarios.run(
    main,
    autostart: false,
    files: [("regions", regions_file), ("rates", rates_file), ("targets", targets_file)],
    scene,
  )
}

test "a plan that was worked out by hand" with scenarios {
  stdout = """
    Sample sizes
    Region  Villages  Per village  Households  Expected responses
    Teso          49            1          49                  44
    Ssese          2            1           2                   2
    Total         51                       51                  46

    Costs
    Region     Travel  Interviews      Total
    Teso    14,700.00    1,004.50  15,704.50
    Ssese    1,000.00       60.00   1,060.00
    Total   15,700.00    1,064.50  16,764.50
    This is at most 0.03% above the cheapest plan that meets the targets.

    Margins of error, in points, at 95% confidence
    Indicator  Area      Margin   Limit
    nets       national   ±9.00    none
    nets       Teso      ±10.00  ±10.00
    nets       Ssese      ±0.00  ±10.00

    Targets that drive the budget
    Indicator  Area   Limit  Share of cost  Widened to  Would save
    nets       Teso  ±10.00          89.9%      ±11.00    1,282.00
    The minimum of two villages in each region takes 10.1%.

    """
  with_tool(() => { expect run_command(arguments) == CommandResult { stdout } })
}

test "a higher confidence takes more villages" with scenarios {
  with_tool(() => {
    output = run_command("{arguments} --confidence 99").stdout
    expect output.contains("\nTeso          63 ") and output.contains("at 99% confidence")
  })
}

test "each unreachable target is named, and its best possible margin is then accepted"
    with scenarios {
  stderr = """
    Refused: even the largest allowed sample misses these targets.
    Indicator  Area      Limit  Best possible
    nets       national  ±4.40          ±4.41
    nets       Teso      ±1.00          ±4.90
    Widen each limit to at least its best possible margin, or raise any caps on the sample.

    """
  with_tool(() => {
    write_file("targets", "indicator,region,margin\nnets,*,1%\nnets,national,4.4%\n")
    expect run_command(arguments) == CommandResult { exit_code: 1, stderr }
    write_file("targets", "indicator,region,margin\nnets,*,4.9%\nnets,national,4.41%\n")
    expect run_command(arguments).stdout.contains("\nTeso          80 ")
  })
}

test "bad input exits with 2, and says where it is" with scenarios {
  with_tool(() => {
    expect run_command("regions rates x")
      == CommandResult { exit_code: 2, stderr: "allocate: x: no such file or folder\n" }
    expect run_command("regions rates").exit_code == 2
    expect run_command("{arguments} --confidence 0.95").exit_code == 2
    write_file("rates", "indicator,region,rate,icc\nnets,*,50%,2\n")
    stderr = "allocate: rates: line 2: icc is \"2\", but must be a number from 0 to 1\n"
    expect run_command(arguments) == CommandResult { exit_code: 2, stderr }
  })
}

test "a reader that goes away ends the tool with 141" with scenarios {
  with_tool(() => {
    process = start_command(arguments)
    process.close_output()
    expect process.wait_for_exit(1m) == 141
  })
}

fn outcome(files: [Text]) -> Text {
  regions = input.read_regions(files[0]) catch e { return "{e}" }
  indicators = input.read_rates(files[1], regions) catch e { return "{e}" }
  targets = input.read_targets(files[2], regions, indicators) catch e { return "{e}" }
  survey = Survey { regions, indicators, targets, z_score: 1.96 }
  found = allocation.allocate(survey) catch e { return report.refusal(survey, e) }
  report.plan(survey, found, 95)
}

// Changes one byte of a valid file, or cuts the file off there.
test "damaged input doesn't crash or hang the program" (file: u8, position: u16, new_byte: u8?) {
  var files: List<Text> = [regions_file, rates_file, targets_file]
  var bytes = copy files[file % 3].bytes
  at = Int(position) % bytes.size
  if new_byte is some(byte) { bytes[at] = byte } else { bytes.truncate(at) }
  files[file % 3] = bytes.utf8_lossy()
  _ = tasks.isolated(
    limits: tasks.Limits { cpu: :total(1s), memory: 1 << 28 },
    () => outcome(files).size,
  )
}
