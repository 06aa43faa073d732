// Tries each fault in turn against the tests.
import io
import tasks
import ./acceptances
import ./accepted_file
import ./backup
import ./exchange
import ./faults { Fault }
import ./journal
import ./locked_folder { LockedFolder }
import ./overlap
import ./planting { Edited }
import ./progress { Progress }
import ./sources { Selection, Source }
import ./stale
import ./state_folder
import ./test_command { Limit, TestCommand }
import ./tried { Tried }
import ./verdicts { Report, Trial, Verdict }

pub data Plan {
  tests: TestCommand,
  selection: Selection,
  timeout: Duration?,
  is_fresh: Bool,
  is_retry: Bool,
}

pub type Refusal =
  | no_faults
  | other_tests(saved_line: Text)
  | tests_broke(log: Text)
  | tests_fail_first(log: Text)

const min_guessed_limit = 30s

// Starts a campaign, or goes on with the saved one.
pub fn run(folder: LockedFolder, plan: Plan) -> Report {
  // A new fault's record never overwrites that of a fault that's still planted.
  claim before planting.plant {
    planting.recover returned _ and after planting.plant returned _ { planting.restore returned _ }
  }

  // Nor is a fault planted on top of one from a folder that's above this one or inside it.
  claim before planting.plant { overlap.reserve returned _ and overlap.release never called }

  // Catches are only confirmed when the latest run of the tests passed with no fault planted.
  claim before Progress.confirm {
    last TestCommand.run returned :passed and last time_clean_run returned some(_)
  }

  // The sources are read again between the last of the tests and the report.
  claim before Report.of {
    after TestCommand.run returned _ { sources.find_again returned _ }
  }

  // A fresh run has replaced the saved verdicts by the time that it starts the tests, and never
  // takes them up.
  claim before TestCommand.run {
    not plan.is_fresh or any Progress.save(saved, _) returned _ { saved.verdicts.is_empty() }
  }

  claim if plan.is_fresh { progress.load never called }

  // Acceptances that can't be understood don't keep a fault in its file.
  claim before accepted_file.load { planting.recover returned _ }

  // A run that reaches its report has no catch left in doubt.
  claim before Report.of(_, _, unconfirmed, _) { unconfirmed.is_empty() }

  _ = folder.recover()
  backup.check_place(plan.tests.folder)
  _reservation = overlap.reserve(folder.top)
  var standings = accepted_file.load_standings(folder.top)
  found = sources.find(folder.top, plan.selection)
  var trials = verdicts.trials(found)
  if trials.is_empty() {
    acceptances.warn_of_lapses(standings)
    fail Refusal.no_faults
  }

  var state = starting_progress(folder, plan)
  accepted = acceptances.reasons(standings)
  due = trials.filter(trial => {
    is_due(state.verdicts.get(trial.key), plan.is_retry, accepted.has(trial.key))
  })

  if due.size < trials.size {
    hint = if plan.is_retry { "" } else { ". To try them all again, add --fresh" }
    io.print_error("resuming with {due.size} of {trials.size} faults left{hint}")
  }

  // The tests may remove the saved verdicts, so those need their backup first. A fresh start has to
  // hold however the tests end.
  if plan.is_fresh or not state.verdicts.is_empty() { state.save(folder.top) }
  if not due.is_empty() or not state.unconfirmed.is_empty() {
    var tried = tried_so_far(trials, found, state)
    try_all(folder, due, found, edit tried, plan, edit state) catch e {
      // A fault that has come back may be why the tests broke. No other failure should hide `e`.
      tasks.uncanceled(forever, () => warn_of_stale_saves(folder, found, tried)) catch _ {}
      fail e
    }

    // A file may have been edited since its faults were tried.
    trials = verdicts.trials(sources.find_again(folder.top, plan.selection, found))
    warn_of_stale_saves(folder, found, tried)
    if not standings.is_empty() and not folder.top.exists(accepted_file.name) {
      io.print_error(
        "{accepted_file.name} was removed during the run. If the tests clean the folder, commit it first"
      )
    }

    standings = accepted_file.load_standings(folder.top)
  }

  progress.drop_backup(folder.top)
  overlap.release(folder.top)
  acceptances.warn_of_lapses(standings)
  Report.of(trials, state.verdicts, state.unconfirmed, acceptances.reasons(standings))
}

table is_due(verdict: Verdict?, is_retry: Bool, is_accepted: Bool) -> Bool {
  none            | _    | _     => true
  some(:survived) | true | false => true
  _               | _    | _     => false
}

// How far each source has been tried, going by its verdicts.
fn tried_so_far(trials: [Trial], found: [Source], state: Progress) -> List<Tried> {
  var all = List.filled(found.size, Tried {})
  for trial in trials {
    if state.verdicts.has(trial.key) {
      all[trial.source_index] = all[trial.source_index].through(trial.fault)
    }
  }

  all
}

// Names the tried faults that are back in their files. A stop for help has named its own file's.
fn warn_of_stale_saves(folder: LockedFolder, found: [Source], tried: [Tried]) {
  on_record = journal.load(folder.top)?.file
  for index, source in found {
    if tried[index].is_nothing() or on_record == source.file { continue }
    current = exchange.read_if_present(folder.top, source.file) else continue
    for sighting in stale.find(source.contents, current, source.language, tried[index]) {
      io.print_error(sighting.describe(folder.top.name_of(source.file)))
    }
  }
}

fn starting_progress(folder: LockedFolder, plan: Plan) -> Progress {
  empty = Progress { test_line: plan.tests.line, selection: plan.selection, verdicts: Map() }
  if plan.is_fresh { return empty }
  saved = progress.load(folder.top) else return empty
  if saved.test_line != plan.tests.line and not saved.verdicts.is_empty() {
    fail Refusal.other_tests(saved.test_line)
  }

  Progress { ..saved, test_line: plan.tests.line, selection: plan.selection }
}

fn try_all(
  folder: LockedFolder,
  trials: [Trial],
  found: [Source],
  edit tried: [Tried],
  plan: Plan,
  edit state: Progress,
) {
  // Each verdict is saved before the next fault is planted, so a stop loses none.
  claim before planting.plant {
    after try_fault returned some(verdict) {
      any Progress.record(_, _, recorded) returned _ { recorded == verdict }
    }
  }

  claim before planting.plant {
    after Progress.record returned _ { Progress.save returned _ }
  }

  // No fault gets another's verdict, or one that its trial didn't give.
  claim before Progress.record(_, key, recorded) {
    last try_fault(_, source, fault, _, _, _) returned verdict and any trial in trials {
      verdict == recorded
        and trial.key == key
        and trial.fault == fault
        and found.get(trial.source_index)?.file == source.file
    }
  }

  // Only a limit that the developer set can make a time-out a verdict.
  claim before Progress.record(_, _, verdict) {
    verdict is not :timed_out or plan.timeout is not none
  }

  claim if succeeds { state.unconfirmed.is_empty() }

  is_after_a_stop = not state.unconfirmed.is_empty()
  usual_time = check_tests(folder, plan, edit state) else {
    log = log_name(folder)
    fail if is_after_a_stop { Refusal.tests_broke(log) } else { Refusal.tests_fail_first(log) }
  }

  if is_after_a_stop {
    io.print_error(
      "the stopped run's catches now count. If the tests were broken then, add --fresh"
    )
  }

  if trials.is_empty() { return }

  limit = Limit {
    time: plan.timeout else max(usual_time * 10, min_guessed_limit),
    is_guess: plan.timeout is none,
  }

  for index, trial in trials {
    step = "[{index + 1}/{trials.size}] {trial.description}"
    (source, so_far) = (found[trial.source_index], tried[trial.source_index])
    outcome = try_fault(folder, source, trial.fault, so_far, plan.tests, limit)
    tried[trial.source_index] = so_far.through(trial.fault)
    verdict = outcome else {
      io.print_error(
        "{step} has no verdict: the tests ran past {limit.time}, which is a guess. Add --timeout"
      )
      continue
    }

    state.record(trial.key, verdict)
    state.save(folder.top)
    io.print_error("{step} {verdict.label}")
  }

  // This also rebuilds whatever was built from the last fault.
  if check_tests(folder, plan, edit state) is none { fail Refusal.tests_broke(log_name(folder)) }
}

// Runs the tests with no fault planted, which confirms the latest catches or discredits them.
// Returns how long they took, or none if they didn't pass.
fn check_tests(folder: LockedFolder, plan: Plan, edit state: Progress) -> Duration? {
  time = time_clean_run(folder, plan)
  if time is not none {
    state.confirm()
    state.save(folder.top)
  } else if not state.unconfirmed.is_empty() {
    state.forget_unconfirmed()
    state.save(folder.top)
  }

  time
}

fn log_name(folder: LockedFolder) -> Text { folder.top.name_of(state_folder.log_file) }

fn time_clean_run(folder: LockedFolder, plan: Plan) -> Duration? {
  state_folder.prepare(folder.top)
  log = plan.tests.folder.inside(state_folder.log_file) else panic("the log's name is valid")
  started = Clock.monotonic()
  outcome =
    plan.tests.run(folder.lock, Limit { time: plan.timeout else forever }, :file(log, :truncate))
  if outcome is :passed { Clock.monotonic() - started } else { none }
}

// Returns none if the tests ran past a guessed limit.
fn try_fault(
  folder: LockedFolder,
  source: Source,
  fault: Fault,
  tried: Tried,
  tests: TestCommand,
  limit: Limit,
) -> Verdict? {
  // The tests run with this fault planted, and their outcome counts only if nobody edited its file.
  claim before TestCommand.run {
    last planting.plant(_, file, _, planted, _) returned _
      and file == source.file
      and planted == fault
      and planting.restore never called
  }

  claim if succeeds { last planting.restore returned :exactly }
  claim if succeeds {
    (result is some(:survived)) == last TestCommand.run returned :passed
  }

  claim if succeeds {
    (result is some(:caught)) == last TestCommand.run returned :failed
  }

  claim if succeeds and limit.is_guess { result is not some(:timed_out) }

  undo = planting.plant(folder.top, source.file, source.contents, fault, tried) catch e {
    _ = folder.recover()
    fail e
  }

  // The output is dropped, since a fault that prints forever would leave no room to restore the
  // file.
  outcome = tests.run(folder.lock, limit, :discard) catch e {
    _ = folder.restore(undo)
    fail e
  }

  // After an edit, there's no telling whether the tests judged the fault or the edit.
  if folder.restore(undo) is not :exactly { fail Edited { file: folder.top.name_of(source.file) } }
  match outcome {
    :passed => :survived
    :failed => :caught
    :timed_out => :timed_out
    :past_the_guess => none
  }
}
