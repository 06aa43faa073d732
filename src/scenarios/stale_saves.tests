// An editor saves an old copy of a file, which brings an earlier fault back.
import sim
import server/scenarios { CommandResult, HostProcess, read_file, run_command, write_file }
import ./helpers {
  first_faulty, kill, modified_second, remove_own_folder, second_faulty, start_testing, start_until,
  stop_for_help, with_project,
}

const two_faults = """
  def fee(age):
      if age >= LIMIT:
          return full_price(age)
      log("child visitor here")
      return 5

  """

// What an editor saves if it opened the file during the first fault, and a comment was added.
const stale_save = "# mine\n" + two_faults.replace(">=", "<")

fn start_second_fault() -> HostProcess {
  write_file("w/age.py", two_faults)
  start_testing("w --test slow", two_faults.replace("5", "4"))
}

test "an earlier fault that an editor saves back is named, and stops for help" with scenarios {
  with_project(() => {
    said = stop_for_help(start_second_fault(), stale_save)
    expect said.contains("w/age.py:3:12") and not said.contains("It has no fault in it")
  })
}

test "whenever a stale copy is saved, a run that sees the edit names its fault" with scenarios {
  set_time_limit(120s)
  with_project(() => {
    write_file("w/age.py", two_faults)
    written_second = modified_second("/here/w/age.py")
    operation = each(1..=900)
    (result, was_saved) = sim.pause_at_file_operation(
      operation,
      2m,
      () => run_command("run w --test slow"),
      _ => {
        has_been_planted = modified_second("/here/w/age.py") > written_second
        if has_been_planted { write_file("w/age.py", stale_save) }
        has_been_planted
      },
    )

    if operation == 900 { expect was_saved is none }  // So no operation was left out.
    is_unseen = result.stdout.ends_with("2 survived, 0 not tried\n")
    if was_saved != true or is_unseen { return }

    // While the first fault is the latest one, it's removed like any other.
    if read_file("w/age.py") == "# mine\n{two_faults}" {
      expect result.exit_code == 2
    } else {
      expect read_file("w/age.py") == stale_save and result.stderr.contains("w/age.py:3:12")
      is_finished = result.stderr.contains("[2/2]")
      expect result.exit_code == if is_finished { 1 } else { 3 }
      scenarios.power_loss()
      expect run_command("recover w").exit_code == if is_finished { 0 } else { 3 }
    }
  })
}

test "a fault is named exactly if it was planted before, whichever is being tried" with scenarios {
  set_time_limit(120s)
  with_project(() => {
    source =
      "def fee(age):\n    if age >= 18:\n        return 5\n    log(age, name)\n    return 7\n"
    versions = [(">=", "<", "3:12"), ("18", "19", "3:15"), ("5", "4", "4:16"), ("7", "6", "6:12")]
    (latest, opened) = (each(0..4), each(0..4))
    if latest == opened { return }

    // A retry's faults have all been planted by the run before it.
    is_retry = each(false, true)
    write_file("w/age.py", source)
    if is_retry { _ = run_command("run w --test slow") }
    planted = source.replace(versions[latest].0, versions[latest].1)
    kill(start_testing(if is_retry { "w --test slow --retry" } else { "w --test slow" }, planted))

    (correct, faulty, place) = versions[opened]
    write_file("w/age.py", "# mine\n{source.replace(correct, faulty)}")
    result = run_command("recover w")
    was_planted = is_retry or opened < latest
    expect result.stderr.contains("w/age.py:{place}") == was_planted
    if was_planted {
      expect result.exit_code == 3 and run_command("resolved w").exit_code == 3
    }

    write_file("w/age.py", "# mine\n{source}")
    expect run_command("recover w").exit_code == 0
  })
}

test "the stop for an earlier fault lasts until it's mended, or --force is given" with scenarios {
  with_project(() => {
    process = start_second_fault()
    write_file("w/age.py", stale_save)
    expect process.wait_for_exit(1m) == 3
    if each(false, true) { remove_own_folder() }
    scenarios.power_loss()

    for written in [stale_save, stale_save.replace("LIMIT", "ADULT_AGE")] {
      write_file("w/age.py", "import os\n{written}")
      for command in ["recover w", "resolved w", "clean w", "run w --test slow --fresh"] {
        result = run_command(command)
        expect result.exit_code == 3 and result.stderr.contains("w/age.py:4:12")
      }
    }

    expect run_command("accept w age.py:2:12 --reason fine").exit_code == 3
    (written, command) = each(
      ("# mine\n{two_faults}", "recover w"),
      ("# mine\n{two_faults}", "resolved w"),
      ("pass", "recover w"),
      (stale_save, "resolved w --force"),
    )

    write_file("w/age.py", written)
    written_second = modified_second("/here/w/age.py")
    if written == "pass" {
      expect run_command("list w").stderr.contains("may have a fault")
    }

    expect run_command(command).exit_code == 0 and read_file("w/age.py") == written
    expect modified_second("/here/w/age.py") > written_second
    expect run_command("recover w") == CommandResult { stderr: "no fault is planted\n" }
  })
}

test "if a file has the latest fault and an earlier one, the latest is removed" with scenarios {
  with_project(() => {
    kill(start_second_fault())
    write_file("w/age.py", stale_save.replace("5", "4"))
    expect run_command("recover w") == CommandResult {
      exit_code: 3,
      stderr: """
        age.py: removed the fault, and kept the edits around it
        age.py:6:12: `4` was changed back to `5`
        faultline: w/age.py:3:12: an earlier fault is back, with `<` in place of `>=`
        An editor may have saved an old copy. Mend it by hand, and then run `faultline recover`.
        If you mean to have it so, run `faultline resolved` with --force.

        """,
    }

    expect read_file("w/age.py") == stale_save

    // Now that it's out, the latest fault is only named if it comes back too.
    write_file("w/age.py", two_faults.replace("5", "4"))
    result = run_command("recover w")
    expect result.exit_code == 3 and result.stderr.contains("w/age.py:5:12: an earlier fault")
    expect run_command("resolved w --force").exit_code == 0
  })
}

test "whatever stops a recovery, it doesn't lose sight of an earlier fault" with scenarios {
  set_time_limit(120s)
  with_project(() => {
    kill(start_second_fault())
    write_file("w/age.py", stale_save.replace("5", each("4", "5")))
    expect simulate(() => run_command("recover w")).exit_code != 0
    scenarios.power_loss()
    result = run_command("recover w")
    expect result.exit_code == 3 and result.stderr.contains("w/age.py:3:12")
    expect read_file("w/age.py") == stale_save
  })
}

test "a fault that's back in a finished file is only named, however the run ends" with scenarios {
  with_project(() => {
    if each(false, true) { _ = run_command("run w --test slow-fragile") }
    write_file("w/more.py", "x = 1")
    process = start_until("w --test slow-fragile", "x = 0", "w/more.py")

    // The tests catch the first of these, and so they no longer pass at the end.
    (faulty, place, exit_code) = each((first_faulty, "3:16", 2), (second_faulty, "3:19", 1))
    write_file("w/age.py", "# mine\n{faulty}")
    is_interrupted = each(false, true)
    if is_interrupted { process.signal(:term) }
    expect process.wait_for_exit(1m) == if is_interrupted { 143 } else { exit_code }
    expect process.stderr().count("an earlier fault") == 1
    expect process.stderr().contains("w/age.py:{place}: an earlier fault is back")
    expect read_file("w/age.py") == "# mine\n{faulty}"
    expect run_command("recover w") == CommandResult { stderr: "no fault is planted\n" }
  })
}
