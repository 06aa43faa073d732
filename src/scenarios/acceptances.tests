// What an acceptance does to a report, and when it lapses.
import sim
import server/scenarios { CommandResult, read_file, run_command, start_command, write_file }
import ./helpers {
  accept_second_fault, accepted_path, accepted_report, adult, conflict, kill, kill_at_first_fault,
  none_tried, prepend, run_wanting, start_testing, start_until, wait_for_step, weak_report,
  with_project,
}

test "an accepted survivor is reported as that, and doesn't fail the run" with scenarios {
  with_project(() => {
    accept_second_fault()
    expect run_command("report w") == CommandResult { stdout: accepted_report }
    result = run_command("run w --test weak {each("", "--fresh", "--retry")}")
    expect result.exit_code == 0 and result.stdout == accepted_report
  })
}

test "accepted faults come before the survivors, and only survivors are retried" with scenarios {
  with_project(() => {
    write_file("w/more.py", "x = 1")
    _ = run_wanting("")
    _ = run_command("accept w more.py:1:5 age.py:2:19 --reason fine")
    expect run_wanting("18", "--retry") == CommandResult {
      exit_code: 1,
      stdout: """
        age.py:2:19: `18` to `19` accepted: fine
        more.py:1:5: `1` to `0` accepted: fine
        age.py:2:16: `>=` to `<` survived
        0 caught, 0 timed out, 1 survived, 0 not tried, 2 accepted

        """,
      stderr: "resuming with 1 of 3 faults left\n[1/1] age.py:2:16: `>=` to `<` survived\n",
    }
  })
}

test "an acceptance outlasts an edit elsewhere, and its fault needs a new verdict" with scenarios {
  with_project(() => {
    accept_second_fault()
    prepend("import os\n")
    expect run_command("report w") == CommandResult { exit_code: 1, stdout: none_tried }
    expect run_command("run w --test weak {each("", "--retry")}").stdout
      == accepted_report.replace(":2:", ":3:")
    expect run_command("run w --test strict --fresh").stdout
      == "2 caught, 0 timed out, 0 survived, 0 not tried\n"
  })
}

test "a clone at another path needs only the file of acceptances" with scenarios {
  with_project(() => {
    accept_second_fault()
    write_file("clone/age.py", adult)
    write_file("clone/faultline-accepted.txt", read_file(accepted_path) else panic("it was saved"))
    expect run_command("run clone --test weak").stdout
      .ends_with("1 survived, 0 not tried, 1 accepted\n")
  })
}

test "a run's report goes by the acceptances as they are at its end" with scenarios {
  with_project(() => {
    _ = run_wanting(">=")
    _ = run_command("accept w age.py:2:19 --reason fine")
    process = start_command("run w --test wanted --fresh")
    wait_for_step(process, "[2/2]")
    (contents, exit_code, printed) = each(("", 1, weak_report), ("=======\n", 2, ""))
    write_file(accepted_path, contents)
    expect process.wait_for_exit(1m) == exit_code and process.stdout() == printed

    scenarios.remove_file(accepted_path)
    expect run_command("report w") == CommandResult { exit_code: 1, stdout: weak_report }
  })
}

test "a run says so if the acceptances were removed while it lasted" with scenarios {
  with_project(() => {
    _ = run_wanting(">=")
    _ = run_command("accept w age.py:2:19 --reason fine")
    process = start_command("run w --test wanted --fresh")
    scenarios.wait(5s)
    scenarios.remove_file(accepted_path)
    expect process.wait_for_exit(1m) == 1 and process.stdout() == weak_report
    expect process.stderr().contains("faultline-accepted.txt was removed during the run")
  })
}

test "a file of acceptances that can't be understood is named, and left alone" with scenarios {
  with_project(() => {
    accept_second_fault()
    write_file(accepted_path, conflict)
    command = each(
      "run w --test weak",
      "run w --test strict --fresh",
      "report w",
      "accept w age.py:2:19 --reason fine",
      "unaccept w age.py:2:19",
      "unaccept w --lapsed",
    )

    expect run_command(command) == CommandResult {
      exit_code: 2,
      stderr: "faultline: can't understand {accepted_path} at line 1. Mend it by hand, as after a merge conflict.\n",
    }

    expect read_file(accepted_path) == conflict and run_command("list w").exit_code == 0
    scenarios.remove_file(accepted_path)
    expect run_command("report w").stdout == weak_report
  })
}

test "a file of acceptances that can't be understood holds up no recovery" with scenarios {
  with_project(() => {
    kill_at_first_fault()
    write_file(accepted_path, conflict)
    (command, exit_code) = each(("recover w", 0), ("run w --test hanging", 2))
    expect run_command(command).exit_code == exit_code and read_file("w/age.py") == adult
  })
}

const lapse = "the acceptance of age.py:2:19: `18` to `19` has lapsed: near enough\n"

test "an acceptance lapses when its passage changes, and holds when that's back" with scenarios {
  with_project(() => {
    accept_second_fault()
    write_file("w/age.py", adult.replace("is_adult", "may_vote"))
    result = run_command("run w --test weak")
    expect result.exit_code == 1 and result.stdout == weak_report
    expect result.stderr.count(lapse) == 1
    expect run_command("report w")
      == CommandResult { exit_code: 1, stdout: weak_report, stderr: lapse }
    expect run_command("run w --test weak --retry").stderr.contains("[1/1] age.py:2:19")

    write_file("w/age.py", "{adult}\n")
    back = run_command("run w --test weak")
    expect back.stdout == accepted_report and not back.stderr.contains("lapsed")
  })
}

test "an acceptance lapses when its file is gone, which doesn't fail the run" with scenarios {
  with_project(() => {
    accept_second_fault()
    scenarios.remove_file("w/age.py")
    expect run_command("report w")
      == CommandResult { stdout: "0 caught, 0 timed out, 0 survived, 0 not tried\n", stderr: lapse }
    expect run_command("run w --test weak").stderr.starts_with(lapse)
  })
}

test "leaving a file out doesn't make its acceptance lapse, or hide a lapse" with scenarios {
  with_project(() => {
    accept_second_fault()
    write_file("w/more.py", "x = 1")
    is_changed = each(false, true)
    if is_changed {
      write_file("w/age.py", adult.replace("is_adult", "may_vote"))
    }

    for command in ["run w --test weak {each("--only more.py", "--skip age.py")}", "report w"] {
      result = run_command(command)
      expect result.stderr.contains("lapsed") == is_changed
      expect result.stdout.ends_with("1 survived, 0 not tried\n")
    }
  })
}

test "a planted fault doesn't make an acceptance lapse" with scenarios {
  with_project(() => {
    _ = run_wanting("")
    _ = run_command("accept w age.py:2:19 --reason fine")
    process = start_until("w --test wanted --retry")
    during = run_command("report w")
    expect during.stdout.ends_with("1 accepted\n") and not during.stderr.contains("lapsed")

    kill(process)
    prepend(each("", "import os\n", "def is_minor(age):\n    return age < 18\n"))
    expect not run_command("report w").stderr.contains("lapsed")
    expect not run_wanting("").stderr.contains("lapsed")
  })
}

test "nor does a fault that a run in the folder above has planted" with scenarios {
  with_project(() => {
    write_file("w/lib/age.py", adult)
    _ = run_command("run w/lib --test weak")
    expect run_command("accept w/lib age.py:2:19 --reason fine") == CommandResult {}
    process = start_testing("w --only lib --test slow", file: "w/lib/age.py")
    if each(false, true) { process.signal(:kill) }
    expect not run_command("report w/lib").stderr.contains("lapsed")
  })
}

test "an acceptance holds whenever a fault comes or goes during a report" with scenarios {
  set_time_limit(120s)
  with_project(() => {
    _ = run_wanting("")
    _ = run_command("accept w age.py:2:19 --reason fine")
    before = run_command("report w").stdout
    retry = "w --test wanted --retry"
    is_coming = each(true, false)
    if not is_coming { kill(start_until(retry)) }
    operation = each(1..=80)
    (result, paused) = sim.pause_at_file_operation(
      operation,
      10m,
      () => run_command("report w"),
      _ => if is_coming { kill(start_until(retry)) } else { _ = run_command("recover w") },
    )

    if operation == 80 { expect paused is none }  // So no operation was left out.
    expect result.stdout == before and not result.stderr.contains("lapsed")
  })
}
