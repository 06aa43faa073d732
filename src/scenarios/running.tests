// A run from its start to its report, and the time limits on the tests.
import server/scenarios { CommandResult, becomes_true, read_file, run_command, start_command }
import ./helpers { adult, first_faulty, none_tried, start_hanging, weak_report, with_project }

test "a run reports what the tests miss, and leaves the file as it was" with scenarios {
  with_project(() => {
    expect run_command("run w --test weak") == CommandResult {
      exit_code: 1,
      stdout: weak_report,
      stderr: "[1/2] age.py:2:16: `>=` to `<` caught\n[2/2] age.py:2:19: `18` to `19` survived\n",
    }

    expect read_file("w/age.py") == adult
  })
}

test "a run needs passing tests and something to change" with scenarios {
  with_project(() => {
    expect run_command("run w --test broken") == CommandResult {
      exit_code: 2,
      stderr: "faultline: the tests don't pass even with no fault planted. See w/.faultline/tests.log\n",
    }

    expect run_command("run w --test weak --only '*.c'") == CommandResult {
      exit_code: 2,
      stderr: "faultline: found no comparison or constant to change\n",
    }
  })
}

test "a disk that can't swap is refused, with the reason" with scenarios {
  with_project(() => {
    scenarios.main_host().edit_disk((edit disk) => disk.supports_swaps = false)
    result = run_command("run w --test weak")
    expect result.exit_code == 2 and result.stderr.contains("able to swap two files")
    expect read_file("w/age.py") == adult and read_file("w/.faultline/undo.json") is none
  })
}

test "a signal ends the run once the fault is out" with scenarios {
  with_project(() => {
    process = start_hanging()
    process.signal(:term)
    expect process.wait_for_exit(10s) == 143
    expect read_file("w/age.py") == adult and read_file("w/.faultline/undo.json") is none
  })
}

test "a second run doesn't disturb the first" with scenarios {
  with_project(() => {
    first = start_hanging()
    second = run_command("run w --test hanging")
    expect second.exit_code == 2 and second.stderr.contains("another run")
    expect read_file("w/age.py") == first_faulty
    expect first.wait_for_exit(25m) == 0
  })
}

const past_the_guess = "has no verdict: the tests ran past 30s, which is a guess. Add --timeout"

test "tests that run past a limit that was set have noticed the fault" with scenarios {
  with_project(() => {
    result = run_command("run w --test hanging --timeout {each("5m", "5s")}")
    expect result.exit_code == 0
    expect result.stdout == "0 caught, 2 timed out, 0 survived, 0 not tried\n"
    expect read_file("w/age.py") == adult
  })
}

test "tests that are only quick while they're cached don't hide a survivor" with scenarios {
  with_project(() => {
    result = run_command("run w --test 'cached 35'")
    expect result.stdout == none_tried
    expect result.exit_code == 1
    expect run_command("run w --test 'cached 35' --timeout 5m").stdout == weak_report
  })
}

test "however long the tests really take, no survivor is taken for caught" with scenarios {
  with_project(() => {
    (usual, limit) = each((0, 30), (2, 30), (6, 60), (100, 1000))
    seconds = each(0, 29, 31, 59, 65, 299, 301, 999, 1100, 3600)
    command = "run w --test 'cached {seconds} {usual}'"
    result = run_command(command)
    expect result.exit_code == 1
    expect result.stdout == if seconds < limit { weak_report } else { none_tried }

    expect result.stderr.contains("--timeout") == (seconds > limit)
    expect run_command("{command} --timeout 2h").stdout == weak_report
  })
}

test "a fault that runs past a guessed limit has no verdict, and is tried again" with scenarios {
  with_project(() => {
    for _ in 0..2 {
      expect run_command("run w --test 'cached 3600'") == CommandResult {
        exit_code: 1,
        stdout: none_tried,
        stderr: """
          [1/2] age.py:2:16: `>=` to `<` {past_the_guess}
          [2/2] age.py:2:19: `18` to `19` {past_the_guess}

          """,
      }
    }

    expect read_file("w/age.py") == adult
    expect run_command("run w --test 'cached 3600' --timeout 2h").stdout == weak_report
  })
}

test "a fault that loops holds up quick tests for 30 seconds, once" with scenarios {
  with_project(() => {
    process = start_command("run w --test hanging")
    expect not becomes_true(30s, () => process.stderr().contains("[1/2]"))
    expect becomes_true(10s, () => process.stderr().contains("[1/2]"))
  })
}

test "tests that are killed or hang just once haven't caught the fault" with scenarios {
  with_project(() => {
    mishap = each("killed(child_halfway, 3)", "hangs(child_halfway, 3)")
    result = simulate(replay: mishap, () => run_command("run w --test weak --timeout 5m"))
    expect result.stdout == weak_report
  })
}

test "under a guessed limit, tests get a second try if they're killed, but not if they hang"
    with scenarios {
  with_project(() => {
    (mishap, report) = each(
      ("killed(child_halfway, 3)", weak_report),
      ("hangs(child_halfway, 3)", "1 caught, 0 timed out, 0 survived, 1 not tried\n"),
    )

    result = simulate(replay: mishap, () => run_command("run w --test weak"))
    expect result.stdout == report and result.exit_code == 1
    expect run_command("run w --test weak").stdout == weak_report
  })
}
