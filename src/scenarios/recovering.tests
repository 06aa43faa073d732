// Taking a fault out after a kill or an edit, and the undo record and its copy.
import sim
import tasks
import server/scenarios { CommandResult, read_file, run_command, write_file }
import ./helpers {
  adult, first_faulty, kill_after_removal, kill_at_first_fault, kill_at_second_fault,
  modified_second, prepend, removed_on_line_3, second_faulty, start_hanging, with_project,
}

test "recover removes the fault, and runs no tests" with scenarios {
  with_project(() => {
    kill_at_first_fault()
    expect run_command("resolved w").exit_code == 3
    expect run_command("recover w") == CommandResult { stderr: "age.py: removed the fault\n" }
    expect read_file("w/age.py") == adult
    expect run_command("recover w") == CommandResult { stderr: "no fault is planted\n" }
  })
}

test "a signal after an edit says where the fault was removed" with scenarios {
  with_project(() => {
    process = start_hanging()
    prepend("import os\n")
    process.signal(:term)
    expect process.wait_for_exit(10s) == 143 and process.stderr().starts_with(removed_on_line_3)
  })
}

test "an edit during the tests is kept, and stops the run" with scenarios {
  with_project(() => {
    process = start_hanging()
    write_file("w/age.py", "import os\n{first_faulty}")
    expect process.wait_for_exit(11m) == 2
    expect process.stderr() == """
      {removed_on_line_3}
      faultline: w/age.py is being edited. It has no fault in it. Run again to go on.

      """
    expect read_file("w/age.py") == "import os\n{adult}"
  })
}

test "after a kill and an edit, a run removes the fault and tries that file again" with scenarios {
  with_project(() => {
    tests = each("hanging", "clean;hanging")
    kill_at_second_fault(tests)
    write_file("w/age.py", "import os\n{second_faulty}")
    expect run_command("run w --test '{tests}' --timeout 5m") == CommandResult {
      stdout: "0 caught, 2 timed out, 0 survived, 0 not tried\n",
      stderr: """
        age.py: removed the fault, and kept the edits around it
        age.py:3:19: `19` was changed back to `18`
        the stopped run's catches now count. If the tests were broken then, add --fresh
        [1/2] age.py:3:16: `>=` to `<` timed out
        [2/2] age.py:3:19: `18` to `19` timed out

        """,
    }

    expect read_file("w/age.py") == "import os\n{adult}"
  })
}

test "recovery among edits says what it changed, even if a killed one did the work" with scenarios {
  with_project(() => {
    kill_at_first_fault(each("hanging", "clean;hanging"))
    prepend("import os\n")
    if each(false, true) { kill_after_removal() }
    expect run_command("recover w") == CommandResult { stderr: "{removed_on_line_3}\n" }
  })
}

test "an edit that lands between any two file operations is kept" with scenarios {
  set_time_limit(120s)
  with_project(() => {
    operation = each(1..=900)
    (_, edited) = sim.pause_at_file_operation(
      operation,
      1m,
      () => run_command("run w --test weak"),
      _ => prepend("import os\n"),
    )

    if operation == 900 { expect edited is none }  // So no operation was left out.
    expect read_file("w/age.py") == if edited is none { adult } else { "import os\n{adult}" }
  })
}

test "however late a swap comes, the restored file is newer than any build of the fault"
    with scenarios {
  set_time_limit(120s)
  with_project(() => {
    kill_at_first_fault()
    write_file("built", "")
    operation = each(1..=250)
    (_, paused) = sim.pause_at_file_operation(
      operation,
      1m,
      () => run_command("recover w"),
      _ => {
        _ = tasks.sleep(5s)
        if read_file("w/age.py") == first_faulty { write_file("built", "again") }
      },
    )

    if operation == 250 { expect paused is none }  // So no operation was left out.
    expect read_file("w/age.py") == adult
    expect modified_second("/here/w/age.py") > modified_second("/here/built")
  })
}

test "two recoveries at once remove the fault once" with scenarios {
  with_project(() => {
    kill_at_first_fault()
    scenarios.check_concurrent("recover w", "recover w", busy: ["another run"])
  })
}

test "whatever stops a run, recovery removes its fault and keeps a later edit" with scenarios {
  set_time_limit(120s)
  with_project(() => {
    tests = each("weak", "clean;weak")
    _ = simulate(() => run_command("run w --test '{tests}'"))
    prepend("import os\n")
    expect run_command("recover w").exit_code == 0
    scenarios.power_loss()
    expect read_file("w/age.py") == "import os\n{adult}"
  })
}

test "whatever stops a recovery, the next one finishes it" with scenarios {
  set_time_limit(120s)
  with_project(() => {
    kill_at_first_fault()
    prepend("import os\n")
    _ = simulate(() => run_command("recover w"))
    expect run_command("recover w").exit_code == 0
    scenarios.power_loss()
    expect read_file("w/age.py") == "import os\n{adult}"
  })
}

test "a fault is recovered after a kill, though the tests had removed its record" with scenarios {
  with_project(() => {
    kill_at_first_fault("clean;hanging")
    expect read_file("w/.faultline/undo.json") is none
    scenarios.power_loss()
    expect run_command("list w").stderr.contains("may have a fault in it")

    edit_line = each("", "import os\n")
    prepend(edit_line)
    expect run_command("recover {each("w", "/here/w/")}").stderr
      .starts_with("age.py: removed the fault")
    expect read_file("w/age.py") == edit_line + adult
    expect run_command("recover w") == CommandResult { stderr: "no fault is planted\n" }
  })
}

test "one folder's copy of its record isn't taken for another's" with scenarios {
  with_project(() => {
    kill_at_first_fault("clean;hanging")
    write_file("other/age.py", first_faulty)
    expect run_command("recover other") == CommandResult { stderr: "no fault is planted\n" }
    expect read_file("other/age.py") == first_faulty
  })
}

test "nothing is planted without a place outside the folder for the copy" with scenarios {
  with_project(() => {
    result = run_command("{each("HOME=", "XDG_STATE_HOME=/here/w/state")} run w --test weak")
    expect result.exit_code == 2 and result.stderr.contains("Set XDG_STATE_HOME")
    expect read_file("w/age.py") == adult and read_file("w/.faultline/undo.json") is none
  })
}

test "recovery needs no copy while the record is there" with scenarios {
  with_project(() => {
    kill_at_first_fault()
    expect run_command("{each("HOME=", "HOME=/here/nowhere")} recover w").exit_code == 0
    expect read_file("w/age.py") == adult
  })
}

test "a damaged record stops for help, and its copy serves once it's deleted" with scenarios {
  with_project(() => {
    kill_at_first_fault()
    write_file("w/.faultline/undo.json", "")
    result = run_command(each("recover w", "resolved w", "run w --test weak --fresh"))
    expect result.exit_code == 3 and result.stderr.contains("undo.json is damaged")
    expect read_file("w/age.py") == first_faulty

    scenarios.remove_file("w/.faultline/undo.json")
    expect run_command("recover w").exit_code == 0 and read_file("w/age.py") == adult
  })
}

test "two versions that each have an edit stop for help, and both are kept" with scenarios {
  with_project(() => {
    kill_at_first_fault()
    write_file("w/.faultline/spare", "import os\n{adult}")
    prepend("import sys\n")
    result = run_command(each("recover w", "resolved w", "run w --test weak --fresh"))
    expect result.exit_code == 3 and result.stderr.contains("is in w/.faultline/spare")
    expect read_file("w/.faultline/spare") == "import os\n{adult}"
    expect read_file("w/age.py") == "import sys\n{first_faulty}"
  })
}
