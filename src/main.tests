// These tests run the real main on a simulated machine.
import file_details
import sim
import unix
import server/scenarios { CommandResult, read_file, run_command, start_command, write_file }
import ./scenarios/helpers {
  accept_second_fault, accepted_path, accepted_report, adult, both_survived, conflict, copies,
  first_faulty, kill, kill_at_first_fault, names_in, none_tried, prepend, remove_own_folder,
  run_wanting, second_faulty, start_testing, start_until, stop_with, wait_for_step, weak_report,
  with_project,
}

// The lines of the file of acceptances that are for people to read.
fn summaries() -> List<Text> {
  saved = read_file(accepted_path) else return []
  saved.lines().filter(line => line.contains(" accepted: ")).map(line => Text(line))
}

test "accept records a survivor, and accepting again replaces the reason" with scenarios {
  with_project(() => {
    accept_second_fault()
    expect summaries() == ["age.py:2:19: `18` to `19` accepted: near enough"]
    expect read_file("w/age.py") == adult

    prepend("import os\n")
    _ = run_command("run w --test weak")
    expect run_command("accept w age.py:3:19 age.py:3:19 --reason other") == CommandResult {}
    expect summaries() == ["age.py:3:19: `18` to `19` accepted: other"]
  })
}

test "one place that isn't a survivor keeps any from being accepted" with scenarios {
  with_project(() => {
    write_file("w/edited.py", "x = 1")
    _ = run_command("run w --test weak")
    write_file("w/edited.py", "x = 1\n")
    write_file("w/untried.py", "x = 1")
    bad = each(
      "age.py:2:16",
      "age.py:2:20",
      "edited.py:1:5",
      "untried.py:1:5",
      "../age.py:2:19",
      "x",
    )
    expect run_command("accept w age.py:2:19 {bad} --reason fine") == CommandResult {
      exit_code: 2,
      stderr: "faultline: {bad} isn't a survivor in its file as that now stands\n",
    }

    expect read_file(accepted_path) is none
  })
}

test "accept needs a campaign, a place and a reason" with scenarios {
  with_project(() => {
    early = run_command("accept w age.py:2:19 --reason fine")
    expect early.exit_code == 2 and early.stderr.contains("age.py:2:19")
    _ = run_command("run w --test weak")
    rest =
      each("--reason x", "age.py:2:19", "age.py:2:19 --reason ' '", "age.py:2:19 --reason 'a\nb'")
    expect run_command("accept w {rest}").exit_code == 2 and read_file(accepted_path) is none
  })
}

test "a survivor can be accepted whatever the latest run selected" with scenarios {
  with_project(() => {
    write_file("w/vendor/a b:1.py", "x = 1")
    _ = run_command("run w --test weak --skip '!vendor/'")
    _ = run_command("run w --test weak --only age.py")
    expect run_command("accept w 'vendor/a b:1.py:1:5' --reason fine") == CommandResult {}
  })
}

test "a place is as `list` prints it, and can't stand for two survivors" with scenarios {
  with_project(() => {
    command = "accept w a\u{fffd}.py:1:5 --reason fine"
    write_file("w/a\n.py", "x = 1")
    _ = run_command("run w --test weak")
    expect run_command(command) == CommandResult {}

    write_file("w/a\t.py", "x = 1")
    _ = run_command("run w --test weak")
    expect run_command(command).exit_code == 2 and summaries().size == 1
  })
}

test "acceptances don't change during a run, or while it may have left a fault" with scenarios {
  with_project(() => {
    (running, other) = each(("w", "w"), ("w", "w/lib"), ("w/lib", "w"))
    write_file("w/lib/age.py", adult)
    process = start_testing("{running} --test slow", file: "{running}/age.py")
    command = each(
      "accept {other} age.py:2:19 --reason fine",
      "unaccept {other} age.py:2:19",
      "unaccept {other} --lapsed",
    )

    during = run_command(command)
    expect during.exit_code == 2 and during.stderr.contains("another run")

    kill(process)
    after = run_command(command)
    expect after.exit_code == 3 and after.stderr.contains("Run `faultline recover`")
    expect read_file("{running}/age.py") == first_faulty
    expect read_file("{other}/faultline-accepted.txt") is none
  })
}

test "whatever stops accept, the file is whole, old or new" with scenarios {
  with_project(() => {
    _ = run_wanting("")
    if each(false, true) { _ = run_command("accept w age.py:2:16 --reason old") }
    scenarios.check_all_or_nothing("accept w age.py:2:16 age.py:2:19 --reason new")
  })
}

test "two accepts at once lose neither" with scenarios {
  with_project(() => {
    _ = run_wanting("")
    scenarios.check_concurrent(
      "accept w age.py:2:16 --reason one",
      "accept w age.py:2:19 --reason two",
      busy: ["another run"],
    )
  })
}

test "an accepted survivor is reported as that, and doesn't fail the run" with scenarios {
  with_project(() => {
    accept_second_fault()
    expect run_command("report w") == CommandResult { stdout: accepted_report }
    result = run_command("run w --test weak {each("", "--fresh", "--retry")}")
    expect result.exit_code == 0 and result.stdout == accepted_report
  })
}

test "accepted faults come before the survivors, and only survivors are retried" with scenarios {
  with_project(() => {
    write_file("w/more.py", "x = 1")
    _ = run_wanting("")
    _ = run_command("accept w more.py:1:5 age.py:2:19 --reason fine")
    expect run_wanting("18", "--retry") == CommandResult {
      exit_code: 1,
      stdout: """
        age.py:2:19: `18` to `19` accepted: fine
        more.py:1:5: `1` to `0` accepted: fine
        age.py:2:16: `>=` to `<` survived
        0 caught, 0 timed out, 1 survived, 0 not tried, 2 accepted

        """,
      stderr: "resuming with 1 of 3 faults left\n[1/1] age.py:2:16: `>=` to `<` survived\n",
    }
  })
}

test "an acceptance outlasts an edit elsewhere, and its fault needs a new verdict" with scenarios {
  with_project(() => {
    accept_second_fault()
    prepend("import os\n")
    expect run_command("report w") == CommandResult { exit_code: 1, stdout: none_tried }
    expect run_command("run w --test weak {each("", "--retry")}").stdout
      == accepted_report.replace(":2:", ":3:")
    expect run_command("run w --test strict --fresh").stdout
      == "2 caught, 0 timed out, 0 survived, 0 not tried\n"
  })
}

test "a clone at another path needs only the file of acceptances" with scenarios {
  with_project(() => {
    accept_second_fault()
    write_file("clone/age.py", adult)
    write_file("clone/faultline-accepted.txt", read_file(accepted_path) else panic("it was saved"))
    expect run_command("run clone --test weak").stdout
      .ends_with("1 survived, 0 not tried, 1 accepted\n")
  })
}

test "a run's report goes by the acceptances as they are at its end" with scenarios {
  with_project(() => {
    _ = run_wanting(">=")
    _ = run_command("accept w age.py:2:19 --reason fine")
    process = start_command("run w --test wanted --fresh")
    wait_for_step(process, "[2/2]")
    (contents, exit_code, printed) = each(("", 1, weak_report), ("=======\n", 2, ""))
    write_file(accepted_path, contents)
    expect process.wait_for_exit(1m) == exit_code and process.stdout() == printed

    scenarios.remove_file(accepted_path)
    expect run_command("report w") == CommandResult { exit_code: 1, stdout: weak_report }
  })
}

test "a run says so if the acceptances were removed while it lasted" with scenarios {
  with_project(() => {
    _ = run_wanting(">=")
    _ = run_command("accept w age.py:2:19 --reason fine")
    process = start_command("run w --test wanted --fresh")
    scenarios.wait(5s)
    scenarios.remove_file(accepted_path)
    expect process.wait_for_exit(1m) == 1 and process.stdout() == weak_report
    expect process.stderr().contains("faultline-accepted.txt was removed during the run")
  })
}

test "a file of acceptances that can't be understood is named, and left alone" with scenarios {
  with_project(() => {
    accept_second_fault()
    write_file(accepted_path, conflict)
    command = each(
      "run w --test weak",
      "run w --test strict --fresh",
      "report w",
      "accept w age.py:2:19 --reason fine",
      "unaccept w age.py:2:19",
      "unaccept w --lapsed",
    )

    expect run_command(command) == CommandResult {
      exit_code: 2,
      stderr: "faultline: can't understand {accepted_path} at line 1. Mend it by hand, as after a merge conflict.\n",
    }

    expect read_file(accepted_path) == conflict and run_command("list w").exit_code == 0
    scenarios.remove_file(accepted_path)
    expect run_command("report w").stdout == weak_report
  })
}

test "a file of acceptances that can't be understood holds up no recovery" with scenarios {
  with_project(() => {
    kill_at_first_fault()
    write_file(accepted_path, conflict)
    (command, exit_code) = each(("recover w", 0), ("run w --test hanging", 2))
    expect run_command(command).exit_code == exit_code and read_file("w/age.py") == adult
  })
}

const lapse = "the acceptance of age.py:2:19: `18` to `19` has lapsed: near enough\n"

test "an acceptance lapses when its passage changes, and holds when that's back" with scenarios {
  with_project(() => {
    accept_second_fault()
    write_file("w/age.py", adult.replace("is_adult", "may_vote"))
    result = run_command("run w --test weak")
    expect result.exit_code == 1 and result.stdout == weak_report
    expect result.stderr.count(lapse) == 1
    expect run_command("report w")
      == CommandResult { exit_code: 1, stdout: weak_report, stderr: lapse }
    expect run_command("run w --test weak --retry").stderr.contains("[1/1] age.py:2:19")

    write_file("w/age.py", "{adult}\n")
    back = run_command("run w --test weak")
    expect back.stdout == accepted_report and not back.stderr.contains("lapsed")
  })
}

test "an acceptance lapses when its file is gone, which doesn't fail the run" with scenarios {
  with_project(() => {
    accept_second_fault()
    scenarios.remove_file("w/age.py")
    expect run_command("report w")
      == CommandResult { stdout: "0 caught, 0 timed out, 0 survived, 0 not tried\n", stderr: lapse }
    expect run_command("run w --test weak").stderr.starts_with(lapse)
  })
}

test "leaving a file out doesn't make its acceptance lapse, or hide a lapse" with scenarios {
  with_project(() => {
    accept_second_fault()
    write_file("w/more.py", "x = 1")
    is_changed = each(false, true)
    if is_changed {
      write_file("w/age.py", adult.replace("is_adult", "may_vote"))
    }

    for command in ["run w --test weak {each("--only more.py", "--skip age.py")}", "report w"] {
      result = run_command(command)
      expect result.stderr.contains("lapsed") == is_changed
      expect result.stdout.ends_with("1 survived, 0 not tried\n")
    }
  })
}

test "a planted fault doesn't make an acceptance lapse" with scenarios {
  with_project(() => {
    _ = run_wanting("")
    _ = run_command("accept w age.py:2:19 --reason fine")
    process = start_until("w --test wanted --retry")
    during = run_command("report w")
    expect during.stdout.ends_with("1 accepted\n") and not during.stderr.contains("lapsed")

    kill(process)
    prepend(each("", "import os\n", "def is_minor(age):\n    return age < 18\n"))
    expect not run_command("report w").stderr.contains("lapsed")
    expect not run_wanting("").stderr.contains("lapsed")
  })
}

test "nor does a fault that a run in the folder above has planted" with scenarios {
  with_project(() => {
    write_file("w/lib/age.py", adult)
    _ = run_command("run w/lib --test weak")
    expect run_command("accept w/lib age.py:2:19 --reason fine") == CommandResult {}
    process = start_testing("w --only lib --test slow", file: "w/lib/age.py")
    if each(false, true) { process.signal(:kill) }
    expect not run_command("report w/lib").stderr.contains("lapsed")
  })
}

test "an acceptance holds whenever a fault comes or goes during a report" with scenarios {
  set_time_limit(120s)
  with_project(() => {
    _ = run_wanting("")
    _ = run_command("accept w age.py:2:19 --reason fine")
    before = run_command("report w").stdout
    retry = "w --test wanted --retry"
    is_coming = each(true, false)
    if not is_coming { kill(start_until(retry)) }
    operation = each(1..=80)
    (result, paused) = sim.pause_at_file_operation(
      operation,
      10m,
      () => run_command("report w"),
      _ => if is_coming { kill(start_until(retry)) } else { _ = run_command("recover w") },
    )

    if operation == 80 { expect paused is none }  // So no operation was left out.
    expect result.stdout == before and not result.stderr.contains("lapsed")
  })
}

test "unaccept takes an acceptance back at its present place, with no campaign" with scenarios {
  with_project(() => {
    _ = run_wanting("")
    _ = run_command("accept w age.py:2:16 age.py:2:19 --reason fine")
    scenarios.remove_file("w/.faultline/campaign.json")
    prepend("import os\n")
    bad = each("age.py:2:16", "age.py:3:17")
    expect run_command("unaccept w age.py:3:19 {bad}")
      == CommandResult { exit_code: 2, stderr: "faultline: {bad} has no acceptance that holds\n" }
    expect run_command(each("unaccept w", "unaccept w age.py:3:19 --lapsed")).exit_code == 2
    expect summaries().size == 2

    expect run_command("unaccept w age.py:3:19") == CommandResult {}
    expect summaries() == ["age.py:2:16: `>=` to `<` accepted: fine"]
    expect run_wanting("").stdout.contains("age.py:3:19: `18` to `19` survived")
  })
}

test "only --lapsed drops a lapsed acceptance, and it drops no other" with scenarios {
  with_project(() => {
    expect run_command("unaccept w --lapsed") == CommandResult {}
    expect read_file(accepted_path) is none

    for file in ["gone.py", "more.py"] { write_file("w/{file}", "x = 1") }
    _ = run_command("run w --test weak")
    _ = run_command("accept w age.py:2:19 gone.py:1:5 more.py:1:5 --reason first")
    scenarios.remove_file("w/gone.py")
    write_file("w/age.py", adult.replace("is_adult", "may_vote"))
    _ = run_command("run w --test weak --only age.py")
    expect run_command("unaccept w age.py:2:19").exit_code == 2
    _ = run_command("accept w age.py:2:19 --reason second")
    expect summaries().size == 4

    expect run_command("unaccept w --lapsed") == CommandResult {}
    expect summaries()
      == ["age.py:2:19: `18` to `19` accepted: second", "more.py:1:5: `1` to `0` accepted: first"]
  })
}

test "two acceptances of one fault count once, and go together" with scenarios {
  with_project(() => {
    accept_second_fault()
    saved = read_file(accepted_path) else panic("it was saved")
    write_file(accepted_path, saved.replace("near enough", "older") + saved)
    expect run_command("report w") == CommandResult { stdout: accepted_report }
    (command, left) = each(("unaccept w age.py:2:19", 0), ("accept w age.py:2:19 --reason new", 1))
    expect run_command(command).exit_code == 0 and summaries().size == left
  })
}

test "--lapsed keeps an acceptance whenever a run starts in the folder above" with scenarios {
  with_project(() => {
    write_file("w/lib/age.py", adult)
    _ = run_command("run w/lib --test weak")
    _ = run_command("accept w/lib age.py:2:19 --reason fine")
    before = read_file("w/lib/faultline-accepted.txt")
    operation = each(1..=40)
    (_, paused) = sim.pause_at_file_operation(
      operation,
      10m,
      () => run_command("unaccept w/lib --lapsed"),
      _ => start_testing("w --only lib --test slow", file: "w/lib/age.py").signal(:kill),
    )

    if operation == 40 { expect paused is none }  // So no operation was left out.
    expect before is not none and read_file("w/lib/faultline-accepted.txt") == before
  })
}

test "whatever stops unaccept, the file is whole, old or new" with scenarios {
  with_project(() => {
    write_file("w/gone.py", "x = 1")
    _ = run_command("run w --test weak")
    _ = run_command("accept w age.py:2:19 gone.py:1:5 --reason fine")
    scenarios.remove_file("w/gone.py")
    scenarios.check_all_or_nothing(each("unaccept w age.py:2:19", "unaccept w --lapsed"))
  })
}

const no_campaign = CommandResult {
  exit_code: 2,
  stderr: "faultline: no campaign has been started in this folder\n",
}

// A stopped run's copies stay. After a kill, so does its second fault.
fn stop_with_a_verdict(signal: unix.SignalKind, folder: Str = "w") {
  arguments = "{folder} --test slow --only /age.py"
  stop_with(start_testing(arguments, second_faulty, "{folder}/age.py"), signal)
}

fn expect_no_trace() {
  expect names_in("/here/w") == ["age.py"] and copies().is_empty()
  expect run_command("report w") == no_campaign
}

test "clean removes the verdicts and their copies, however the folder is spelled" with scenarios {
  with_project(() => {
    scenarios.main_host().run_function(() => file_details.make_symlink("/here/w", "/here/link"))
    stop_with_a_verdict(:int)
    if each(false, true) { remove_own_folder() }
    expect run_command("run w --test weak").stderr.contains("the saved verdicts are for `slow`")

    expect run_command("clean {each("w", "./w/", "/here/w", "w/../w/.", "link")}")
      == CommandResult {}
    scenarios.power_loss()
    expect_no_trace()
    result = run_command("run w --test weak")
    expect result.stdout == weak_report and result.stderr.starts_with("[1/2]")
  })
}

test "clean makes nothing if there's nothing to remove, but needs the folder" with scenarios {
  with_project(() => {
    if each(false, true) { write_file("home", "not a folder") }
    before = names_in("/here")
    expect run_command("clean w") == CommandResult {}
    expect names_in("/here") == before and names_in("/here/w") == ["age.py"]
    expect run_command("clean x")
      == CommandResult { exit_code: 2, stderr: "faultline: \"x\": no such file or folder\n" }
    expect run_command("clean w --force").exit_code == 2
    expect run_command("--help").stdout.contains("clean")
  })
}

test "clean keeps the acceptances, and needn't understand them or the verdicts" with scenarios {
  with_project(() => {
    accept_second_fault()
    if each(false, true) {
      for file in [accepted_path, "w/.faultline/campaign.json"] { write_file(file, conflict) }
    }

    before = read_file(accepted_path)
    expect run_command("clean w") == CommandResult {}
    expect read_file(accepted_path) == before
    expect names_in("/here/w") == ["age.py", "faultline-accepted.txt"]
  })
}

test "clean removes nothing during a run" with scenarios {
  with_project(() => {
    process = start_command("run w --test slow")
    last_step = each("[1/2]", "[2/2]")
    wait_for_step(process, last_step)
    scenarios.wait(3s)
    before = (names_in("/here/w/.faultline"), copies())
    result = run_command("clean w")
    expect result.exit_code == 2 and result.stderr.contains("another run")
    expect (names_in("/here/w/.faultline"), copies()) == before
    expect process.wait_for_exit(1m) == 1 and process.stdout() == both_survived
  })
}

test "clean takes out a killed run's fault before it removes the record" with scenarios {
  with_project(() => {
    stop_with_a_verdict(:kill)
    if each(false, true) { remove_own_folder() }
    edit_line = each("", "import os\n")
    prepend(edit_line)
    result = run_command("clean w")
    expect result.exit_code == 0 and result.stdout.is_empty()
    expect result.stderr.starts_with("age.py: removed the fault")
    scenarios.power_loss()
    expect read_file("w/age.py") == edit_line + adult
    expect_no_trace()
  })
}

test "clean removes nothing if recovery stops for help" with scenarios {
  with_project(() => {
    stop_with_a_verdict(:kill)
    match each("copied", "damaged", "two versions") {
      "copied" => prepend(second_faulty)
      "damaged" => write_file("w/.faultline/undo.json", "")
      else => {
        write_file("w/.faultline/spare", "import os\n{adult}")
        prepend("import sys\n")
      }
    }

    before = (read_file("w/age.py"), names_in("/here/w/.faultline"), copies())
    result = run_command("clean w")
    expect result.exit_code == 3 and result == run_command("recover w")
    expect (read_file("w/age.py"), names_in("/here/w/.faultline"), copies()) == before
  })
}

test "clean says why if it can't reach the copies, and keeps the verdicts" with scenarios {
  with_project(() => {
    stop_with_a_verdict(:int)
    result = run_command("HOME= clean w")
    expect result.exit_code == 2 and result.stderr.contains("Set HOME or XDG_STATE_HOME")
    expect read_file("w/.faultline/campaign.json") is not none
  })
}

test "clean leaves what's kept for another folder, even with a run or a fault there"
    with scenarios {
  with_project(() => {
    (cleaned, other) = each(("w", "w/lib"), ("w/lib", "w"), ("w", "w2"))
    for folder in [cleaned, other] { write_file("{folder}/age.py", adult) }
    stop_with_a_verdict(:int, cleaned)
    own = copies()
    process = start_command("run {other} --test slow --only /age.py")
    wait_for_step(process, "[1/2]")
    scenarios.wait(3s)
    is_killed = each(false, true)
    if is_killed { process.signal(:kill) }
    others = copies().filter(name => not own.has(name))
    before = run_command("report {other}")

    expect run_command("clean {cleaned}") == CommandResult {}
    expect run_command("report {cleaned}") == no_campaign
    expect copies() == others and run_command("report {other}") == before
    if is_killed {
      expect run_command("run {other} --test slow --only /age.py").stderr
        .starts_with("age.py: removed the fault\nresuming with 1 of 2")
    } else {
      expect process.wait_for_exit(1m) == 1 and process.stdout() == both_survived
    }
  })
}

test "whatever stops clean, it can be finished, and no verdict comes back" with scenarios {
  set_time_limit(120s)
  with_project(() => {
    stop_with_a_verdict(each(:int, :kill))
    if each(false, true) { remove_own_folder() }
    first = simulate(() => run_command("clean w"))
    if first.exit_code != 0 { expect run_command("clean w").exit_code == 0 }
    scenarios.power_loss()
    expect read_file("w/age.py") == adult
    expect_no_trace()
  })
}

test "clean takes turns with a run, an accept and another clean" with scenarios {
  set_time_limit(120s)
  with_project(() => {
    stop_with_a_verdict(:int)
    scenarios.check_concurrent(
      "clean w",
      each("run w --test slow", "accept w age.py:2:16 --reason fine", "clean w"),
      reads: ["report w"],
      busy: ["another run"],
    )
  })
}

test "whatever stops a run, clean leaves no trace of it" with scenarios {
  set_time_limit(120s)
  with_project(() => {
    _ = simulate(() => run_command("run w --test weak"))
    expect run_command("clean w").exit_code == 0
    scenarios.power_loss()
    expect read_file("w/age.py") == adult
    expect_no_trace()
  })
}

test "a copy that was never finished is only removed with its own folder's" with scenarios {
  with_project(() => {
    write_file("w/lib/age.py", adult)
    operation = each(1..=200)
    _ = sim.pause_at_file_operation(
      operation,
      1m,
      () => run_command("run w --test weak --only /age.py"),
      caller => sim.kill(caller),
    )

    before = copies()
    expect run_command("clean w/lib") == CommandResult {} and copies() == before
    expect run_command("clean w").exit_code == 0 and copies().is_empty()
  })
}
