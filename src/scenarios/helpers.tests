// The tests in this folder run the real main on a simulated machine, and each file has one subject.
// This has what they share. Their project is the folder w, whose one source is age.py.
import backoff
import io
import tasks
import unix
import server/scenarios {
  CommandResult, HostProcess, becomes_true, read_file, run_command, start_command, write_file,
}
import ../main

pub const adult = "def is_adult(age):\n    return age >= 18\n"
pub const first_faulty = "def is_adult(age):\n    return age < 18\n"
pub const second_faulty = "def is_adult(age):\n    return age >= 19\n"

pub const weak_report =
  "age.py:2:19: `18` to `19` survived\n1 caught, 0 timed out, 1 survived, 0 not tried\n"

pub const both_survived = """
  age.py:2:16: `>=` to `<` survived
  age.py:2:19: `18` to `19` survived
  0 caught, 0 timed out, 2 survived, 0 not tried

  """

pub const none_tried = "0 caught, 0 timed out, 0 survived, 2 not tried\n"

pub const accepted_report = """
  age.py:2:19: `18` to `19` accepted: near enough
  1 caught, 0 timed out, 0 survived, 0 not tried, 1 accepted

  """

pub const removed_on_line_3 = """
  age.py: removed the fault, and kept the edits around it
  age.py:3:16: `<` was changed back to `>=`
  """

pub const accepted_path = "w/faultline-accepted.txt"

pub const conflict = "<<<<<<< HEAD\n=======\n>>>>>>> other\n"

fn is_broken() -> Bool {
  io.exists("/here/broken") catch _ { true }
}

fn has_correct_limit() -> Bool {
  io.read_text("/here/w/limit.py").contains("LIMIT = 3") catch _ { false }
}

// The suite that a test can improve: it looks for each line of the file `wanted`. If it misses one
// that ends in "...", it hangs.
fn has_what_is_wanted(source: Str) -> Bool {
  wanted = backoff.retry_any_failure(() => io.read_text("/here/wanted")) catch _ { return false }
  wanted.lines().all(line => {
    source.contains(line.trim_suffix("...")) or (line.ends_with("...") and tasks.sleep(1h) is :woke)
  })
}

// Plays `sh -c LINE`. Each line is the name of a kind of test suite for age.py.
fn fake_shell() -> u8 {
  // As `git clean -xfd` does. If the disk fails, the suite goes on all the same.
  line = "{Env.args()[1]}"
  if line.starts_with("clean;") {
    io.remove_tree("/here/w/.faultline") catch _ {}
  }

  if line.ends_with("witness") {
    io.save("/here/started", "") catch _ {}
    return if is_broken() { 1 } else { 0 }
  }

  // A suite that failed at a passing read error would be flaky, and no tester could tell that from
  // a catch.
  source = backoff.retry_any_failure(() => io.read_text("/here/w/age.py")) catch _ { return 1 }
  is_correct = source.contains("age >= 18")

  // As with `make` or `go test`, the original's results are cached, and any other version takes
  // time. The first number is that time in seconds, and a second one is the original's.
  if line.starts_with("cached ") {
    (changed, original) = line.trim_prefix("cached ").cut(' ')
    seconds = if source == adult { original else "0" } else { changed }
    _ = tasks.sleep(Duration.from_seconds(seconds.to_int() else panic("numbers follow")))
    return if source.contains("age >=") { 0 } else { 1 }
  }

  passes = match line.trim_prefix("clean;") {
    "strict" => is_correct
    "weak" => source.contains("age >=")
    "by-name" => tasks.sleep(10s) is :woke
      and (is_correct or not source.contains("is_adult"))
      and has_correct_limit()
    "hanging" => is_correct or tasks.sleep(1h) is :woke
    "slow" => tasks.sleep(10s) is :woke
    "fragile" => is_correct and not is_broken()
    "wanted" => tasks.sleep(10s) is :woke and has_what_is_wanted(source) and not is_broken()
    "slow-fragile" => tasks.sleep(10s) is :woke and source.contains("age >=") and not is_broken()
    else => false
  }

  if passes { 0 } else { 1 }
}

pub fn with_project(scene: fn()) {
  scenarios.run(
    main.main,
    autostart: false,
    settings: ["HOME=/here/home"],
    files: [("w/age.py", adult)],
    other_programs: _ => fake_shell(),
    scene,
  )
}

// Starts `run` with these arguments, and returns as soon as a fault has made `file` read `planted`.
pub fn start_until(
  arguments: Str,
  planted: Str = first_faulty,
  file: Str = "w/age.py",
  limit: Duration = 1m,
) -> HostProcess {
  process = start_command("run {arguments}")
  expect becomes_true(limit, () => read_file(file) == planted)
  process
}

// Returns a little later than `start_until`, when the tests are busy with that fault.
pub fn start_testing(
  arguments: Str,
  planted: Str = first_faulty,
  file: Str = "w/age.py",
  limit: Duration = 1m,
) -> HostProcess {
  process = start_until(arguments, planted, file, limit)
  scenarios.wait(2s)
  process
}

// A step, such as [1/2], is printed once its fault is out again.
pub fn wait_for_step(process: HostProcess, step: Str, limit: Duration = 1m) {
  expect becomes_true(limit, () => process.stderr().contains(step))
}

pub fn stop_with(process: HostProcess, signal: unix.SignalKind) {
  process.signal(signal)
  _ = process.wait_for_exit(10s)
}

pub fn kill(process: HostProcess) { stop_with(process, :kill) }

// Returns while the tests hang on the first fault.
pub fn start_hanging(tests: Str = "hanging") -> HostProcess {
  start_testing("w --test '{tests}' --timeout 5m", limit: 20s)
}

pub fn kill_at_first_fault(tests: Str = "hanging") { kill(start_hanging(tests)) }

pub fn kill_at_second_fault(tests: Str = "hanging") {
  kill(start_until("w --test '{tests}' --timeout 5m", second_faulty, limit: 11m))
}

// Leaves the folder as it is when a recovery is killed just after it has swapped the fault out.
pub fn kill_after_removal() {
  process = start_command("recover w")
  while read_file("w/age.py")?.contains(">=") != true { scenarios.wait(1ms) }
  kill(process)
  expect read_file("w/.faultline/undo.json") is not none
}

// Saves `edited` while the run has a fault planted, and expects each kind of recovery to stop for
// help and leave that alone. Returns what it said.
pub fn stop_for_help(process: HostProcess, edited: Str) -> Text {
  kind = each("the run's own", "recover w", "clean w", "run w --test slow")
  if kind != "the run's own" { kill(process) }
  write_file("w/age.py", edited)
  result = if kind == "the run's own" {
    exit_code = process.wait_for_exit(1m) else panic("an edit ends the run")
    CommandResult { exit_code, stdout: process.stdout(), stderr: process.stderr() }
  } else {
    run_command(kind)
  }

  expect result.exit_code == 3 and result.stdout.is_empty() and result.stderr.contains("resolved")
  expect read_file("w/age.py") == edited
  result.stderr
}

pub fn run_wanting(wanted: Str, options: Str = "") -> CommandResult {
  write_file("wanted", wanted)
  run_command("run w --test wanted {options}")
}

pub fn accept_second_fault() {
  expect run_command("run w --test weak").stdout == weak_report
  expect run_command("accept w age.py:2:19 --reason 'near enough'") == CommandResult {}
}

pub fn names_in(folder: Path) -> List<Text> {
  scenarios.main_host().run_function(() => {
    io.list_names(folder) catch io.Error { reason: :missing, .. } { [] }
  })
}

pub fn copies() -> List<Text> { names_in("/here/home/.local/state/faultline") }

pub fn remove_own_folder() {
  scenarios.main_host().run_function(() => io.remove_tree("/here/w/.faultline"))
}

// Adds a line to whichever version the file holds, as an editor would.
pub fn prepend(line: Str) {
  write_file("w/age.py", line + (read_file("w/age.py") else panic("age.py is never missing")))
}

pub fn modified_second(file: Path) -> Int {
  scenarios.main_host()
    .run_function(() => (io.stat(file) else panic("it's there")).modified.seconds)
}
