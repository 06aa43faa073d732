// Trying faults again, with --fresh or --retry.
import server/scenarios {
  CommandResult, becomes_true, read_file, run_command, start_command, write_file,
}
import ./helpers {
  accepted_path, adult, both_survived, conflict, kill, none_tried, remove_own_folder, run_wanting,
  second_faulty, start_testing, start_until, stop_with, wait_for_step, weak_report, with_project,
}

test "verdicts are kept for the same tests, until a fresh start" with scenarios {
  with_project(() => {
    _ = run_command("run w --test weak")
    scenarios.power_loss()
    expect run_command("report w") == CommandResult { exit_code: 1, stdout: weak_report }
    expect run_command("run w --test weak").stderr.starts_with("resuming with 0 of 2")
    expect run_command("run w --test strict").stderr.contains("the saved verdicts are for `weak`")
    expect run_command("run w --test strict --fresh").stdout.starts_with("2 caught")
  })
}

test "confirmed catches outlast tests that break later, unless the run is --fresh" with scenarios {
  with_project(() => {
    expect run_command("run w --test fragile").exit_code == 0
    write_file("w/more.py", "x = 1")
    write_file("broken", "")
    (option, counts) = each(
      ("", "2 caught, 0 timed out, 0 survived, 1"),
      ("--fresh", "0 caught, 0 timed out, 0 survived, 3"),
    )

    expect run_command("run w --test fragile {option}").exit_code == 2
    expect run_command("report w").stdout == "{counts} not tried\n"
  })
}

test "a --fresh run that's stopped in its first tests has forgotten the verdicts" with scenarios {
  with_project(() => {
    expect run_wanting(">= 18").exit_code == 0
    write_file("wanted", "")
    process = start_command("run w --test wanted --fresh")
    scenarios.wait(5s)
    stop_with(process, each(:int, :kill))
    expect run_command("report w") == CommandResult { exit_code: 1, stdout: none_tried }
    expect run_wanting("").stdout == both_survived
  })
}

test "however a --fresh run ends, no older verdict counts once its tests have started"
    with scenarios {
  set_time_limit(120s)
  with_project(() => {
    // This leaves a time-out and its copy. With no --timeout, the fresh run can't give that
    // verdict.
    process = start_command("run w --test hanging --timeout 5s")
    wait_for_step(process, "[1/2]")
    kill(process)
    expect run_command("report w").stdout.contains("1 timed out")

    (tests, do_fail) = each(("witness", true), ("clean;witness", true), ("clean;witness", false))
    if do_fail { write_file("broken", "") }
    _ = simulate(() => run_command("run w --test '{tests}' --fresh"))
    if read_file("started") is none { return }
    scenarios.power_loss()
    expect run_command("report w").stdout.contains("0 timed out")
    remove_own_folder()
    expect not run_command("report w").stdout.contains("1 timed out")
    expect not run_command("run w --test broken").stderr.contains("verdicts are for `hanging`")
  })
}

test "a --fresh run that's refused before its tests forgets nothing" with scenarios {
  with_project(() => {
    write_file("w/lib/age.py", adult)
    _ = run_command("run w --test weak")
    before = read_file("w/.faultline/campaign.json")
    (environment, options) = match each("no faults", "no place", "acceptances", "overlap") {
      "no faults" => ("", "--only '*.c'")
      "no place" => ("HOME= ", "")
      "acceptances" => {
        write_file(accepted_path, conflict)
        ("", "")
      }
      else => {
        kill(start_testing("w/lib --test slow", file: "w/lib/age.py"))
        ("", "")
      }
    }

    expect run_command("{environment}run w --test strict --fresh {options}").exit_code >= 2
    expect before is not none and read_file("w/.faultline/campaign.json") == before
  })
}

test "--retry tries the survivors and the untried faults, and keeps the rest" with scenarios {
  with_project(() => {
    expect run_wanting(">=").stdout == weak_report
    expect run_wanting("18").stdout == weak_report

    write_file("w/more.py", "x = 1")
    expect run_wanting("18", "--retry") == CommandResult {
      exit_code: 1,
      stdout: "more.py:1:5: `1` to `0` survived\n2 caught, 0 timed out, 1 survived, 0 not tried\n",
      stderr: """
        resuming with 2 of 3 faults left
        [1/2] age.py:2:19: `18` to `19` caught
        [2/2] more.py:1:5: `1` to `0` survived

        """,
    }
  })
}

test "--retry is narrowed as usual, and takes neither --fresh nor other tests" with scenarios {
  with_project(() => {
    write_file("w/more.py", "x = 1")
    before = run_wanting(">=").stdout
    narrowed = run_wanting("18", "--retry {each("--only more.py", "--skip age.py")}")
    expect narrowed.stderr == "[1/1] more.py:1:5: `1` to `0` survived\n"

    refused = run_wanting("18", "--retry --fresh")
    expect refused.exit_code == 2 and refused.stderr.contains("can't be used with --fresh")
    expect run_command("run w --test strict --retry").exit_code == 2
    expect run_wanting("18").stdout == before
  })
}

test "each --retry starts from the first survivor, even after a stop" with scenarios {
  with_project(() => {
    _ = run_wanting("")
    stop_with(start_until("w --test wanted --retry", second_faulty), each(:int, :kill))
    expect run_command("report w").stdout == both_survived
    expect run_wanting(">=", "--retry").stdout == weak_report
  })
}

test "a retried survivor that gets no new verdict is still a survivor" with scenarios {
  with_project(() => {
    _ = run_wanting(">=")
    result = run_wanting("18...", "--retry")
    expect result.stdout == weak_report and result.stderr.contains("has no verdict")
  })
}

test "a retried survivor whose catch is forgotten is a survivor again" with scenarios {
  with_project(() => {
    _ = run_wanting("")
    write_file("w/more.py", "x = 1")
    write_file("wanted", each(">=", ">=..."))
    process = start_until("w --test wanted --retry --timeout 1m")
    write_file("broken", "")
    if each(false, true) {
      wait_for_step(process, "[3/3]", limit: 5m)
      scenarios.power_loss()
      expect run_command("run w --test wanted {each("", "--retry")}").exit_code == 2
    } else {
      expect process.wait_for_exit(5m) == 2
    }

    expect run_command("report w").stdout == both_survived.replace("0 not tried", "1 not tried")
  })
}

test "a retry's confirmed catch outlasts a later retry whose tests break" with scenarios {
  with_project(() => {
    _ = run_wanting("")
    _ = run_wanting(">=", "--retry")
    process = start_command("run w --test wanted --retry")
    expect becomes_true(1m, () => read_file("w/age.py") != adult)
    write_file("broken", "")
    expect process.wait_for_exit(1m) == 2 and run_command("report w").stdout == weak_report
  })
}

test "whatever stops a retry, no survivor is lost" with scenarios {
  set_time_limit(120s)
  with_project(() => {
    _ = run_command("run w --test weak")
    _ = simulate(() => run_command("run w --test weak --retry"))
    expect run_command("report w").stdout == weak_report
  })
}
