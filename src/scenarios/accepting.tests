// How `accept` and `unaccept` change the file of acceptances.
import sim
import server/scenarios { CommandResult, read_file, run_command, write_file }
import ./helpers {
  accept_second_fault, accepted_path, accepted_report, adult, first_faulty, kill, prepend,
  run_wanting, start_testing, with_project,
}

// The lines of the file of acceptances that are for people to read.
fn summaries() -> List<Text> {
  saved = read_file(accepted_path) else return []
  saved.lines().filter(line => line.contains(" accepted: ")).map(line => Text(line))
}

test "accept records a survivor, and accepting again replaces the reason" with scenarios {
  with_project(() => {
    accept_second_fault()
    expect summaries() == ["age.py:2:19: `18` to `19` accepted: near enough"]
    expect read_file("w/age.py") == adult

    prepend("import os\n")
    _ = run_command("run w --test weak")
    expect run_command("accept w age.py:3:19 age.py:3:19 --reason other") == CommandResult {}
    expect summaries() == ["age.py:3:19: `18` to `19` accepted: other"]
  })
}

test "one place that isn't a survivor keeps any from being accepted" with scenarios {
  with_project(() => {
    write_file("w/edited.py", "x = 1")
    _ = run_command("run w --test weak")
    write_file("w/edited.py", "x = 1\n")
    write_file("w/untried.py", "x = 1")
    bad = each(
      "age.py:2:16",
      "age.py:2:20",
      "edited.py:1:5",
      "untried.py:1:5",
      "../age.py:2:19",
      "x",
    )
    expect run_command("accept w age.py:2:19 {bad} --reason fine") == CommandResult {
      exit_code: 2,
      stderr: "faultline: {bad} isn't a survivor in its file as that now stands\n",
    }

    expect read_file(accepted_path) is none
  })
}

test "accept needs a campaign, a place and a reason" with scenarios {
  with_project(() => {
    early = run_command("accept w age.py:2:19 --reason fine")
    expect early.exit_code == 2 and early.stderr.contains("age.py:2:19")
    _ = run_command("run w --test weak")
    rest =
      each("--reason x", "age.py:2:19", "age.py:2:19 --reason ' '", "age.py:2:19 --reason 'a\nb'")
    expect run_command("accept w {rest}").exit_code == 2 and read_file(accepted_path) is none
  })
}

test "a survivor can be accepted whatever the latest run selected" with scenarios {
  with_project(() => {
    write_file("w/vendor/a b:1.py", "x = 1")
    _ = run_command("run w --test weak --skip '!vendor/'")
    _ = run_command("run w --test weak --only age.py")
    expect run_command("accept w 'vendor/a b:1.py:1:5' --reason fine") == CommandResult {}
  })
}

test "a place is as `list` prints it, and can't stand for two survivors" with scenarios {
  with_project(() => {
    command = "accept w a\u{fffd}.py:1:5 --reason fine"
    write_file("w/a\n.py", "x = 1")
    _ = run_command("run w --test weak")
    expect run_command(command) == CommandResult {}

    write_file("w/a\t.py", "x = 1")
    _ = run_command("run w --test weak")
    expect run_command(command).exit_code == 2 and summaries().size == 1
  })
}

test "acceptances don't change during a run, or while it may have left a fault" with scenarios {
  with_project(() => {
    (running, other) = each(("w", "w"), ("w", "w/lib"), ("w/lib", "w"))
    write_file("w/lib/age.py", adult)
    process = start_testing("{running} --test slow", file: "{running}/age.py")
    command = each(
      "accept {other} age.py:2:19 --reason fine",
      "unaccept {other} age.py:2:19",
      "unaccept {other} --lapsed",
    )

    during = run_command(command)
    expect during.exit_code == 2 and during.stderr.contains("another run")

    kill(process)
    after = run_command(command)
    expect after.exit_code == 3 and after.stderr.contains("Run `faultline recover`")
    expect read_file("{running}/age.py") == first_faulty
    expect read_file("{other}/faultline-accepted.txt") is none
  })
}

test "whatever stops accept, the file is whole, old or new" with scenarios {
  with_project(() => {
    _ = run_wanting("")
    if each(false, true) { _ = run_command("accept w age.py:2:16 --reason old") }
    scenarios.check_all_or_nothing("accept w age.py:2:16 age.py:2:19 --reason new")
  })
}

test "two accepts at once lose neither" with scenarios {
  with_project(() => {
    _ = run_wanting("")
    scenarios.check_concurrent(
      "accept w age.py:2:16 --reason one",
      "accept w age.py:2:19 --reason two",
      busy: ["another run"],
    )
  })
}

test "unaccept takes an acceptance back at its present place, with no campaign" with scenarios {
  with_project(() => {
    _ = run_wanting("")
    _ = run_command("accept w age.py:2:16 age.py:2:19 --reason fine")
    scenarios.remove_file("w/.faultline/campaign.json")
    prepend("import os\n")
    bad = each("age.py:2:16", "age.py:3:17")
    expect run_command("unaccept w age.py:3:19 {bad}")
      == CommandResult { exit_code: 2, stderr: "faultline: {bad} has no acceptance that holds\n" }
    expect run_command(each("unaccept w", "unaccept w age.py:3:19 --lapsed")).exit_code == 2
    expect summaries().size == 2

    expect run_command("unaccept w age.py:3:19") == CommandResult {}
    expect summaries() == ["age.py:2:16: `>=` to `<` accepted: fine"]
    expect run_wanting("").stdout.contains("age.py:3:19: `18` to `19` survived")
  })
}

test "only --lapsed drops a lapsed acceptance, and it drops no other" with scenarios {
  with_project(() => {
    expect run_command("unaccept w --lapsed") == CommandResult {}
    expect read_file(accepted_path) is none

    for file in ["gone.py", "more.py"] { write_file("w/{file}", "x = 1") }
    _ = run_command("run w --test weak")
    _ = run_command("accept w age.py:2:19 gone.py:1:5 more.py:1:5 --reason first")
    scenarios.remove_file("w/gone.py")
    write_file("w/age.py", adult.replace("is_adult", "may_vote"))
    _ = run_command("run w --test weak --only age.py")
    expect run_command("unaccept w age.py:2:19").exit_code == 2
    _ = run_command("accept w age.py:2:19 --reason second")
    expect summaries().size == 4

    expect run_command("unaccept w --lapsed") == CommandResult {}
    expect summaries()
      == ["age.py:2:19: `18` to `19` accepted: second", "more.py:1:5: `1` to `0` accepted: first"]
  })
}

test "two acceptances of one fault count once, and go together" with scenarios {
  with_project(() => {
    accept_second_fault()
    saved = read_file(accepted_path) else panic("it was saved")
    write_file(accepted_path, saved.replace("near enough", "older") + saved)
    expect run_command("report w") == CommandResult { stdout: accepted_report }
    (command, left) = each(("unaccept w age.py:2:19", 0), ("accept w age.py:2:19 --reason new", 1))
    expect run_command(command).exit_code == 0 and summaries().size == left
  })
}

test "--lapsed keeps an acceptance whenever a run starts in the folder above" with scenarios {
  with_project(() => {
    write_file("w/lib/age.py", adult)
    _ = run_command("run w/lib --test weak")
    _ = run_command("accept w/lib age.py:2:19 --reason fine")
    before = read_file("w/lib/faultline-accepted.txt")
    operation = each(1..=40)
    (_, paused) = sim.pause_at_file_operation(
      operation,
      10m,
      () => run_command("unaccept w/lib --lapsed"),
      _ => start_testing("w --only lib --test slow", file: "w/lib/age.py").signal(:kill),
    )

    if operation == 40 { expect paused is none }  // So no operation was left out.
    expect before is not none and read_file("w/lib/faultline-accepted.txt") == before
  })
}

test "whatever stops unaccept, the file is whole, old or new" with scenarios {
  with_project(() => {
    write_file("w/gone.py", "x = 1")
    _ = run_command("run w --test weak")
    _ = run_command("accept w age.py:2:19 gone.py:1:5 --reason fine")
    scenarios.remove_file("w/gone.py")
    scenarios.check_all_or_nothing(each("unaccept w age.py:2:19", "unaccept w --lapsed"))
  })
}
