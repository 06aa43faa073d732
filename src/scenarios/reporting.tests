// What `list` and `report` say while a fault is planted.
import sim
import server/scenarios { CommandResult, becomes_true, read_file, run_command, start_command }
import ./helpers { adult, kill_at_first_fault, kill_at_second_fault, with_project }

test "a report on a killed run warns of its fault, and isn't clean" with scenarios {
  with_project(() => {
    expect run_command("report w").exit_code == 2
    kill_at_second_fault()
    expect run_command("report w") == CommandResult {
      exit_code: 1,
      stdout: "0 caught, 1 timed out, 0 survived, 1 not tried\n",
      stderr: """
        age.py may have a fault in it, from a run that's under way or was killed
        1 catch can't be trusted until a run sees the tests pass with no fault planted

        """,
    }
  })
}

test "a fault that's removed while `list` reads isn't listed as the original" with scenarios {
  with_project(() => {
    listed = run_command("list w").stdout
    kill_at_first_fault()
    operation = each(1..=60)
    (result, paused) = sim.pause_at_file_operation(
      operation,
      1m,
      () => run_command("list w"),
      _ => run_command("recover w"),
    )

    if operation == 60 { expect paused is none }  // So no operation was left out.
    expect result.stdout == listed
  })
}

test "a report is the same whenever a fault comes or goes" with scenarios {
  set_time_limit(120s)
  with_project(() => {
    kill_at_second_fault("slow")
    if each(true, false) { _ = run_command("recover w") }
    is_planted_again = each(true, false)
    operation = each(1..=40)
    (result, paused) = sim.pause_at_file_operation(
      operation,
      10m,
      () => run_command("report w"),
      _ => {
        _ = run_command("recover w")
        if is_planted_again {
          process = start_command("run w --test slow")
          expect becomes_true(1m, () => read_file("w/age.py") != adult)
          process.signal(:kill)
        }
      },
    )

    if operation == 40 { expect paused is none }  // So no operation was left out.
    expect result.stdout
      == "age.py:2:16: `>=` to `<` survived\n0 caught, 0 timed out, 1 survived, 1 not tried\n"
  })
}
