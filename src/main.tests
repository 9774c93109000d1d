// How a test runs the real main on a simulated machine, and the tests of how the command ends.
// Those of what it prints are in src/command, which has a file for each subject.
import tasks
import server/scenarios { CommandResult, run_command, start_command, write_file }
import ./fixtures { rates_header, regions_header, targets_header }

pub data Files { regions: Text, rates: Text, targets: Text }

const file_names = "regions rates targets"

// A test takes all of its steps in one scene. If each run had its own, `--thorough` would damage
// only the first one's files.
pub fn with_tool(scene: fn()) { scenarios.run(main, autostart: false, scene) }

fn write_files(files: Files) {
  write_file("regions", files.regions)
  write_file("rates", files.rates)
  write_file("targets", files.targets)
}

pub fn run(files: Files, options: Str = "") -> CommandResult {
  write_files(files)
  run_command("{file_names} {options}")
}

// Neighbors all answer alike, so with a response from each of k of Teso's villages, the variance is
// 0.25 * (1/k - 1/100). It gives a margin of 10 points at 48.989 responses, or 54.432 villages.
// In fractions, 53.258 villages of 1.275 households are the cheapest way to that margin.
pub const teso_and_ssese = Files {
  regions: """
    {regions_header},max_villages
    Teso,100,9000,300,20.50,10%,80
    Ssese,2,1000,500,30,0%,
    """,
  rates: "{rates_header}\nnets,*,50%,1\n",
  targets: "{targets_header}\nnets,*,10%\n",
}

pub const acholi_and_karamoja = Files {
  regions: """
    {regions_header}
    Acholi,3000,360000,400000,20000,10%
    Karamoja,2200,240000,900000,25000,10%
    """,
  rates: "{rates_header}\nnets,*,60%,0.10\n",
  targets: "{targets_header}\nnets,*,10%\n",
}

pub const fewer_nets_in_karamoja = Files {
  ..acholi_and_karamoja,
  rates: "{rates_header}\nnets,Acholi,60%,0.1\nnets,Karamoja,40%,0.12\n",
}

test "bad input exits with 2, and says where it is" with scenarios {
  with_tool(() => {
    write_files(teso_and_ssese)
    expect run_command("regions rates x")
      == CommandResult { exit_code: 2, stderr: "allocate: x: no such file or folder\n" }
    expect run_command("regions rates").exit_code == 2
    expect run(teso_and_ssese, "--confidence 0.95").exit_code == 2

    rates = "{rates_header}\nnets,*,50%,2\n"
    stderr = "allocate: rates: line 2: icc is \"2\", but must be a number from 0 to 1\n"
    expect run(Files { ..teso_and_ssese, rates }) == CommandResult { exit_code: 2, stderr }
  })
}

test "a reader that goes away ends the tool with 141" with scenarios {
  with_tool(() => {
    write_files(teso_and_ssese)
    process = start_command(file_names)
    process.close_output()
    expect process.wait_for_exit(1m) == 141
  })
}

fn answer_to(files: [Text]) -> Text {
  regions = input.read_regions(files[0]) catch e { return "{e}" }
  indicators = input.read_rates(files[1], regions) catch e { return "{e}" }
  targets = input.read_targets(files[2], regions, indicators) catch e { return "{e}" }
  survey = Survey { regions, indicators, targets, z_score: 1.96 }
  found = allocation.allocate(survey) catch e { return report.refusal(survey, e) }
  report.plan(survey, found, 95)
}

// Changes one byte of a valid file, or cuts the file off there.
test "damaged input doesn't crash or hang the program" (file: u8, position: u16, new_byte: u8?) {
  var files: List<Text> = [teso_and_ssese.regions, teso_and_ssese.rates, teso_and_ssese.targets]
  var bytes = copy files[file % 3].bytes
  at = Int(position) % bytes.size
  if new_byte is some(byte) { bytes[at] = byte } else { bytes.truncate(at) }
  files[file % 3] = bytes.utf8_lossy()
  _ = tasks.isolated(
    limits: tasks.Limits { cpu: :total(1s), memory: 1 << 28 },
    () => answer_to(files).size,
  )
}
