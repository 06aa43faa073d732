// What `clean` removes, and what it leaves.
import file_details
import sim
import unix
import server/scenarios { CommandResult, read_file, run_command, start_command, write_file }
import ./helpers {
  accept_second_fault, accepted_path, adult, both_survived, conflict, copies, names_in, prepend,
  remove_own_folder, second_faulty, start_testing, stop_with, wait_for_step, weak_report,
  with_project,
}

const no_campaign = CommandResult {
  exit_code: 2,
  stderr: "faultline: no campaign has been started in this folder\n",
}

// A stopped run's copies stay. After a kill, so does its second fault.
fn stop_with_a_verdict(signal: unix.SignalKind, folder: Str = "w") {
  arguments = "{folder} --test slow --only /age.py"
  stop_with(start_testing(arguments, second_faulty, "{folder}/age.py"), signal)
}

fn expect_no_trace() {
  expect names_in("/here/w") == ["age.py"] and copies().is_empty()
  expect run_command("report w") == no_campaign
}

test "clean removes the verdicts and their copies, however the folder is spelled" with scenarios {
  with_project(() => {
    scenarios.main_host().run_function(() => file_details.make_symlink("/here/w", "/here/link"))
    stop_with_a_verdict(:int)
    if each(false, true) { remove_own_folder() }
    expect run_command("run w --test weak").stderr.contains("the saved verdicts are for `slow`")

    expect run_command("clean {each("w", "./w/", "/here/w", "w/../w/.", "link")}")
      == CommandResult {}
    scenarios.power_loss()
    expect_no_trace()
    result = run_command("run w --test weak")
    expect result.stdout == weak_report and result.stderr.starts_with("[1/2]")
  })
}

test "clean makes nothing if there's nothing to remove, but needs the folder" with scenarios {
  with_project(() => {
    if each(false, true) { write_file("home", "not a folder") }
    before = names_in("/here")
    expect run_command("clean w") == CommandResult {}
    expect names_in("/here") == before and names_in("/here/w") == ["age.py"]
    expect run_command("clean x")
      == CommandResult { exit_code: 2, stderr: "faultline: \"x\": no such file or folder\n" }
    expect run_command("clean w --force").exit_code == 2
    expect run_command("--help").stdout.contains("clean")
  })
}

test "clean keeps the acceptances, and needn't understand them or the verdicts" with scenarios {
  with_project(() => {
    accept_second_fault()
    if each(false, true) {
      for file in [accepted_path, "w/.faultline/campaign.json"] { write_file(file, conflict) }
    }

    before = read_file(accepted_path)
    expect run_command("clean w") == CommandResult {}
    expect read_file(accepted_path) == before
    expect names_in("/here/w") == ["age.py", "faultline-accepted.txt"]
  })
}

test "clean removes nothing during a run" with scenarios {
  with_project(() => {
    process = start_command("run w --test slow")
    last_step = each("[1/2]", "[2/2]")
    wait_for_step(process, last_step)
    scenarios.wait(3s)
    before = (names_in("/here/w/.faultline"), copies())
    result = run_command("clean w")
    expect result.exit_code == 2 and result.stderr.contains("another run")
    expect (names_in("/here/w/.faultline"), copies()) == before
    expect process.wait_for_exit(1m) == 1 and process.stdout() == both_survived
  })
}

test "clean takes out a killed run's fault before it removes the record" with scenarios {
  with_project(() => {
    stop_with_a_verdict(:kill)
    if each(false, true) { remove_own_folder() }
    edit_line = each("", "import os\n")
    prepend(edit_line)
    result = run_command("clean w")
    expect result.exit_code == 0 and result.stdout.is_empty()
    expect result.stderr.starts_with("age.py: removed the fault")
    scenarios.power_loss()
    expect read_file("w/age.py") == edit_line + adult
    expect_no_trace()
  })
}

test "clean removes nothing if recovery stops for help" with scenarios {
  with_project(() => {
    stop_with_a_verdict(:kill)
    match each("copied", "damaged", "two versions") {
      "copied" => prepend(second_faulty)
      "damaged" => write_file("w/.faultline/undo.json", "")
      else => {
        write_file("w/.faultline/spare", "import os\n{adult}")
        prepend("import sys\n")
      }
    }

    before = (read_file("w/age.py"), names_in("/here/w/.faultline"), copies())
    result = run_command("clean w")
    expect result.exit_code == 3 and result == run_command("recover w")
    expect (read_file("w/age.py"), names_in("/here/w/.faultline"), copies()) == before
  })
}

test "clean says why if it can't reach the copies, and keeps the verdicts" with scenarios {
  with_project(() => {
    stop_with_a_verdict(:int)
    result = run_command("HOME= clean w")
    expect result.exit_code == 2 and result.stderr.contains("Set HOME or XDG_STATE_HOME")
    expect read_file("w/.faultline/campaign.json") is not none
  })
}

test "clean leaves what's kept for another folder, even with a run or a fault there"
    with scenarios {
  with_project(() => {
    (cleaned, other) = each(("w", "w/lib"), ("w/lib", "w"), ("w", "w2"))
    for folder in [cleaned, other] { write_file("{folder}/age.py", adult) }
    stop_with_a_verdict(:int, cleaned)
    own = copies()
    process = start_command("run {other} --test slow --only /age.py")
    wait_for_step(process, "[1/2]")
    scenarios.wait(3s)
    is_killed = each(false, true)
    if is_killed { process.signal(:kill) }
    others = copies().filter(name => not own.has(name))
    before = run_command("report {other}")

    expect run_command("clean {cleaned}") == CommandResult {}
    expect run_command("report {cleaned}") == no_campaign
    expect copies() == others and run_command("report {other}") == before
    if is_killed {
      expect run_command("run {other} --test slow --only /age.py").stderr
        .starts_with("age.py: removed the fault\nresuming with 1 of 2")
    } else {
      expect process.wait_for_exit(1m) == 1 and process.stdout() == both_survived
    }
  })
}

test "whatever stops clean, it can be finished, and no verdict comes back" with scenarios {
  set_time_limit(120s)
  with_project(() => {
    stop_with_a_verdict(each(:int, :kill))
    if each(false, true) { remove_own_folder() }
    first = simulate(() => run_command("clean w"))
    if first.exit_code != 0 { expect run_command("clean w").exit_code == 0 }
    scenarios.power_loss()
    expect read_file("w/age.py") == adult
    expect_no_trace()
  })
}

test "clean takes turns with a run, an accept and another clean" with scenarios {
  set_time_limit(120s)
  with_project(() => {
    stop_with_a_verdict(:int)
    scenarios.check_concurrent(
      "clean w",
      each("run w --test slow", "accept w age.py:2:16 --reason fine", "clean w"),
      reads: ["report w"],
      busy: ["another run"],
    )
  })
}

test "whatever stops a run, clean leaves no trace of it" with scenarios {
  set_time_limit(120s)
  with_project(() => {
    _ = simulate(() => run_command("run w --test weak"))
    expect run_command("clean w").exit_code == 0
    scenarios.power_loss()
    expect read_file("w/age.py") == adult
    expect_no_trace()
  })
}

test "a copy that was never finished is only removed with its own folder's" with scenarios {
  with_project(() => {
    write_file("w/lib/age.py", adult)
    operation = each(1..=200)
    _ = sim.pause_at_file_operation(
      operation,
      1m,
      () => run_command("run w --test weak --only /age.py"),
      caller => sim.kill(caller),
    )

    before = copies()
    expect run_command("clean w/lib") == CommandResult {} and copies() == before
    expect run_command("clean w").exit_code == 0 and copies().is_empty()
  })
}
