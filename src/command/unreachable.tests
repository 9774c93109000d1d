// Worked examples of targets that even the largest allowed sample misses.
import server/scenarios { CommandResult }
import ../fixtures { rates_header, regions_header, targets_header }
import ../main { Files, run, teso_and_ssese, with_tool }

test "each unreachable target is named, and its best possible margin is then accepted"
    with scenarios {
  stderr = """
    Refused: even the largest allowed sample misses these targets.
    Indicator  Area      Limit  Best possible
    nets       national  ±4.40          ±4.43
    nets       Teso      ±1.00          ±4.92
    Widen each limit to at least its best possible margin, or raise any caps on the sample.

    """
  too_tight = "{targets_header}\nnets,*,1%\nnets,national,4.4%\n"
  best_possible = "{targets_header}\nnets,*,4.92%\nnets,national,4.43%\n"
  with_tool(() => {
    expect run(Files { ..teso_and_ssese, targets: too_tight })
      == CommandResult { exit_code: 1, stderr }
    expect run(Files { ..teso_and_ssese, targets: best_possible }).stdout
      .contains("\nTeso          80 ")
  })
}

// Two households are approached and 0.8 are expected to respond.
test "a refusal says so when a best possible margin is too wide to be a limit" with scenarios {
  stderr = """
    Refused: even the largest allowed sample misses these targets.
    Indicator  Area   Limit  Best possible
    nets       Teso  ±10.00        ±109.57
    Widen each limit to at least its best possible margin, or raise any caps on the sample.
    A limit must be below ±100, so drop any target whose best margin stays at 100 or more.

    """
  regions = "{regions_header},max_villages,max_per_village\nTeso,100,900000,300,20,60%,2,1"
  area = each("*", "Teso")
  rates = "{rates_header}\nnets,{area},50%,0\n"
  targets = "{targets_header}\nnets,{area},10%\n"
  with_tool(() => {
    expect run(Files { regions, rates, targets }) == CommandResult { exit_code: 1, stderr }
  })
}
