// Which saved verdicts a later run or a report goes by, even if the tests have broken.
import unix
import server/scenarios {
  CommandResult, becomes_true, read_file, run_command, start_command, write_file,
}
import ./helpers {
  adult, copies, kill, kill_at_second_fault, names_in, none_tried, start_until, stop_with,
  wait_for_step, weak_report, with_project,
}

test "planting a fault and removing it is no edit, and nor is one to another file" with scenarios {
  with_project(() => {
    tests = each("hanging", "clean;hanging")
    kill_at_second_fault(tests)
    write_file("w/names.py", "import os\n")
    result = run_command("run w --test '{tests}' --timeout 5m")
    expect result.exit_code == 0
    expect result.stderr.starts_with("age.py: removed the fault\nresuming with 1 of 2 faults left")
  })
}

test "whatever stops a run, the resumed campaign has the same report" with scenarios {
  set_time_limit(120s)
  with_project(() => {
    _ = simulate(() => run_command("run w --test weak"))
    expect run_command("run w --test weak").stdout == weak_report
    expect read_file("w/age.py") == adult
  })
}

test "a kill during the last run with no fault loses no verdict" with scenarios {
  with_project(() => {
    process = start_command("run w --test slow-fragile")
    wait_for_step(process, "[2/2]")
    kill(process)

    resumed = run_command("run w --test slow-fragile")
    expect resumed.stdout == weak_report and resumed.stderr.starts_with("resuming with 0 of 2")
    expect run_command("report w") == CommandResult { exit_code: 1, stdout: weak_report }
  })
}

test "tests that remove the saved verdicts lose none of a finished campaign's" with scenarios {
  with_project(() => {
    _ = run_command("run w --test 'clean;fragile'")
    expect run_command("report w").stdout == "2 caught, 0 timed out, 0 survived, 0 not tried\n"

    // This run gets no further than its first try of the tests.
    write_file("w/more.py", "x = 1")
    write_file("broken", "")
    expect run_command("run w --test 'clean;fragile'").exit_code == 2
    expect read_file("w/.faultline/campaign.json") is none
    expect run_command("report w").stdout == "2 caught, 0 timed out, 0 survived, 1 not tried\n"
  })
}

test "a finished campaign leaves nothing outside its folder" with scenarios {
  with_project(() => {
    _ = run_command("run w --test weak")
    expect names_in("/here/home/.local/state") == ["faultline"] and copies().is_empty()
    scenarios.remove_file("w/.faultline/campaign.json")
    expect run_command("report w").stderr.contains("no campaign has been started")
    expect run_command("recover w") == CommandResult { stderr: "no fault is planted\n" }
  })
}

test "a new function doesn't inherit the verdicts of one that had the same line" with scenarios {
  with_project(() => {
    write_file("w/limit.py", "LIMIT = 3\n")
    expect run_command("run w --test by-name").stdout
      == "3 caught, 0 timed out, 0 survived, 0 not tried\n"

    write_file("w/age.py", adult.replace("is_adult", "may_vote"))
    expect run_command("report w")
      == CommandResult { exit_code: 1, stdout: "1 caught, 0 timed out, 0 survived, 2 not tried\n" }

    result = run_command("run w --test by-name")
    expect result.exit_code == 1 and result.stderr.starts_with("resuming with 2 of 3")
    expect result.stdout == """
      age.py:2:16: `>=` to `<` survived
      age.py:2:19: `18` to `19` survived
      1 caught, 0 timed out, 2 survived, 0 not tried

      """
  })
}

test "whenever code changes, a run only passes once it has tried it as it stands" with scenarios {
  with_project(() => {
    write_file("w/limit.py", "LIMIT = 3\n")
    process = start_command("run w --test by-name")

    // The edit comes during limit.py's fault, during the last run with no fault, or after the end.
    last_step = each("[2/3]", "[3/3]", "3 caught")
    expect becomes_true(2m, () => (process.stderr() + process.stdout()).contains(last_step))
    (file, contents, counts) = each(
      ("w/age.py", adult.replace("is_adult", "may_vote"), "1 caught, 0 timed out, 0 survived, 2"),
      ("w/age.py", "# a comment\n{adult}", "1 caught, 0 timed out, 0 survived, 2"),
      ("w/age.py", "{adult}\n", "1 caught, 0 timed out, 0 survived, 2"),
      ("w/new.py", "x = 1\n", "3 caught, 0 timed out, 0 survived, 1"),
    )

    write_file(file, contents)
    exit_code = process.wait_for_exit(2m)
    expected = "{counts} not tried\n"
    if last_step != "3 caught" { expect exit_code == 1 and process.stdout() == expected }
    expect run_command("report w") == CommandResult { exit_code: 1, stdout: expected }
    expect run_command("run w --test by-name").stdout
      == run_command("run w --test by-name --fresh").stdout
  })
}

test "tests that break during a run get no credit for failing" with scenarios {
  with_project(() => {
    process = start_until("w --test fragile", limit: 10s)
    write_file("broken", "")
    expect process.wait_for_exit(1m) == 2
    expect run_command("report w").stdout == none_tried
  })
}

// Breaks the tests at the first fault, and stops the run soon after it has printed `last_step`.
fn break_tests_and_stop(last_step: Str, signal: unix.SignalKind) {
  process = start_until("w --test slow-fragile")
  write_file("broken", "")
  wait_for_step(process, last_step)
  scenarios.wait(3s)
  stop_with(process, signal)
}

test "broken tests get no credit from a run that's stopped before its end" with scenarios {
  with_project(() => {
    break_tests_and_stop(each("[1/2]", "[2/2]"), each(:int, :kill))
    expect run_command("report w").exit_code == 1

    resumed = run_command("run w --test slow-fragile")
    expect resumed.exit_code == 2 and resumed.stderr.contains("catches don't count")
    scenarios.power_loss()
    expect run_command("report w").stdout == none_tried

    scenarios.remove_file("broken")
    expect run_command("run w --test slow-fragile").stdout == weak_report
  })
}
