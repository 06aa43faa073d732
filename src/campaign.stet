// Tries each fault in turn against the tests.
import io
import tasks
import ./acceptances { Standing }
import ./accepted_file
import ./backup
import ./faults { Fault }
import ./locked_folder { LockedFolder }
import ./overlap
import ./planting { Edited }
import ./progress { Progress }
import ./sources { Selection }
import ./own_folder
import ./test_command { Limit, TestCommand }
import ./verdicts { Report, Trial, Verdict }
import ./work { FileWork, Work }

pub data Plan {
  tests: TestCommand,
  selection: Selection,
  timeout: Duration?,
  is_fresh: Bool,
  is_retry: Bool,
}

pub type Refusal =
  | no_faults
  | other_tests(saved_line: Text)
  | tests_broke(log: Text)
  | tests_fail_first(log: Text)

const min_guessed_limit = 30s

// Starts a campaign, or goes on with the saved one.
pub fn run(folder: LockedFolder, plan: Plan) -> Report {
  // A new fault's record never overwrites that of a fault that's still planted.
  claim before planting.plant {
    planting.recover returned _ and after planting.plant returned _ { planting.restore returned _ }
  }

  // Nor is a fault planted on top of one from a folder that's above this one or inside it.
  claim before planting.plant { overlap.reserve returned _ and overlap.release never called }

  // Catches are only confirmed when the latest run of the tests passed with no fault planted.
  claim before Progress.confirm {
    last TestCommand.run returned :passed and last time_clean_run returned some(_)
  }

  // The sources are read again between the last of the tests and the report.
  claim before Report.of {
    after TestCommand.run returned _ { sources.find_again returned _ }
  }

  // A fresh run has replaced the saved verdicts by the time that it starts the tests, and never
  // takes them up.
  claim before TestCommand.run {
    not plan.is_fresh or any Progress.save(saved, _) returned _ { saved.verdicts.is_empty() }
  }

  claim if plan.is_fresh { progress.load never called }

  // Acceptances that can't be understood don't keep a fault in its file.
  claim before accepted_file.load { planting.recover returned _ }

  // A run that reaches its report has no catch left in doubt.
  claim before Report.of(_, _, unconfirmed, _) { unconfirmed.is_empty() }

  top = folder.top
  _ = folder.recover()
  backup.check_place(plan.tests.folder)
  _reservation = overlap.reserve(top)
  var standings = accepted_file.load_standings(top)
  var work = Work.of(sources.find(top, plan.selection))
  if work.trial_count() == 0 {
    acceptances.warn_of_lapses(standings)
    fail Refusal.no_faults
  }

  var state = starting_progress(top, plan)
  work.choose(state.verdicts, acceptances.reasons(standings), plan.is_retry)
  say_if_resuming(work, plan)

  // The tests may remove the saved verdicts, so those need their backup first. A fresh start has to
  // hold however the tests end.
  if plan.is_fresh or not state.verdicts.is_empty() { state.save(top) }

  needs_tests = work.due_count() > 0 or not state.unconfirmed.is_empty()
  trials = if needs_tests { carry_out(folder, plan, work, edit state) } else { work.into_trials() }
  if needs_tests { standings = reload_standings(top, standings) }

  progress.drop_backup(top)
  overlap.release(top)
  acceptances.warn_of_lapses(standings)
  Report.of(trials, state.verdicts, state.unconfirmed, acceptances.reasons(standings))
}

fn say_if_resuming(work: Work, plan: Plan) {
  (due, all) = (work.due_count(), work.trial_count())
  if due == all { return }
  hint = if plan.is_retry { "" } else { ". To try them all again, add --fresh" }
  io.print_error("resuming with {due} of {all} faults left{hint}")
}

// Tries what's due. Returns the trials of the sources as they stand after that, since a file may
// have been edited once its faults were done.
fn carry_out(
  folder: LockedFolder,
  plan: Plan,
  take work: Work,
  edit state: Progress,
) -> List<Trial> {
  try_all(folder, plan, edit work, edit state) catch e {
    // A fault that has come back may be why the tests broke. No other failure should hide `e`.
    tasks.uncanceled(forever, () => work.warn_of_stale_saves(folder.top)) catch _ {}
    fail e
  }

  trials = verdicts.trials(sources.find_again(folder.top, plan.selection, work.file_names()))
  work.warn_of_stale_saves(folder.top)
  trials
}

fn reload_standings(top: io.Folder, earlier: [Standing]) -> List<Standing> {
  if not earlier.is_empty() and not top.exists(accepted_file.name) {
    io.print_error(
      "{accepted_file.name} was removed during the run. If the tests clean the folder, commit it first"
    )
  }

  accepted_file.load_standings(top)
}

fn starting_progress(top: io.Folder, plan: Plan) -> Progress {
  empty = Progress { test_line: plan.tests.line, selection: plan.selection, verdicts: Map() }
  if plan.is_fresh { return empty }
  saved = progress.load(top) else return empty
  if saved.test_line != plan.tests.line and not saved.verdicts.is_empty() {
    fail Refusal.other_tests(saved.test_line)
  }

  Progress { ..saved, test_line: plan.tests.line, selection: plan.selection }
}

fn try_all(folder: LockedFolder, plan: Plan, edit work: Work, edit state: Progress) {
  // Each verdict is saved before the next fault is planted, so a stop loses none.
  claim before planting.plant {
    after try_fault returned some(verdict) {
      any Progress.record(_, _, recorded) returned _ { recorded == verdict }
    }
  }

  claim before planting.plant {
    after Progress.record returned _ { Progress.save returned _ }
  }

  // No fault gets another's verdict, or one that its trial didn't give.
  claim before Progress.record(_, key, recorded) {
    last try_fault(_, tried_in, fault, _, _) returned verdict
      and verdict == recorded
      and any file in (old work).files {
        file.source.file == tried_in.source.file
          and any trial in file.due { trial.key == key and trial.fault == fault }
      }
  }

  // Only a limit that the developer set can make a time-out a verdict.
  claim before Progress.record(_, _, verdict) {
    verdict is not :timed_out or plan.timeout is not none
  }

  claim if succeeds { state.unconfirmed.is_empty() }

  is_after_a_stop = not state.unconfirmed.is_empty()
  usual_time = check_tests(folder, plan, edit state) else {
    log = log_name(folder)
    fail if is_after_a_stop { Refusal.tests_broke(log) } else { Refusal.tests_fail_first(log) }
  }

  if is_after_a_stop {
    io.print_error(
      "the stopped run's catches now count. If the tests were broken then, add --fresh"
    )
  }

  total = work.due_count()
  if total == 0 { return }

  limit = Limit {
    time: plan.timeout else max(usual_time * 10, min_guessed_limit),
    is_guess: plan.timeout is none,
  }

  var number = 0
  for edit file in work.files {
    for trial in file.due {
      number += 1
      step = "[{number}/{total}] {trial.description}"
      outcome = try_fault(folder, file, trial.fault, plan.tests, limit)
      file.tried = file.tried.through(trial.fault)
      verdict = outcome else {
        io.print_error(
          "{step} has no verdict: the tests ran past {limit.time}, which is a guess. Add --timeout"
        )
        continue
      }

      state.record(trial.key, verdict)
      state.save(folder.top)
      io.print_error("{step} {verdict.label}")
    }
  }

  // This also rebuilds whatever was built from the last fault.
  if check_tests(folder, plan, edit state) is none { fail Refusal.tests_broke(log_name(folder)) }
}

// Runs the tests with no fault planted, which confirms the latest catches or discredits them.
// Returns how long they took, or none if they didn't pass.
fn check_tests(folder: LockedFolder, plan: Plan, edit state: Progress) -> Duration? {
  time = time_clean_run(folder, plan)
  if time is not none {
    state.confirm()
    state.save(folder.top)
  } else if not state.unconfirmed.is_empty() {
    state.forget_unconfirmed()
    state.save(folder.top)
  }

  time
}

fn log_name(folder: LockedFolder) -> Text { folder.top.name_of(own_folder.log_file) }

fn time_clean_run(folder: LockedFolder, plan: Plan) -> Duration? {
  own_folder.prepare(folder.top)
  log = plan.tests.folder.inside(own_folder.log_file) else panic("the log's name is valid")
  started = Clock.monotonic()
  outcome =
    plan.tests.run(folder.lock, Limit { time: plan.timeout else forever }, :file(log, :truncate))
  if outcome is :passed { Clock.monotonic() - started } else { none }
}

// Returns none if the tests ran past a guessed limit.
fn try_fault(
  folder: LockedFolder,
  file: FileWork,
  fault: Fault,
  tests: TestCommand,
  limit: Limit,
) -> Verdict? {
  // The tests run with this fault planted, and their outcome counts only if nobody edited its file.
  claim before TestCommand.run {
    last planting.plant(_, target, _, planted, _) returned _
      and target == file.source.file
      and planted == fault
      and planting.restore never called
  }

  claim if succeeds { last planting.restore returned :exactly }
  claim if succeeds {
    (result is some(:survived)) == last TestCommand.run returned :passed
  }

  claim if succeeds {
    (result is some(:caught)) == last TestCommand.run returned :failed
  }

  claim if succeeds and limit.is_guess { result is not some(:timed_out) }

  source = file.source
  undo = planting.plant(folder.top, source.file, source.contents, fault, file.tried) catch e {
    _ = folder.recover()
    fail e
  }

  // The output is dropped, since a fault that prints forever would leave no room to restore the
  // file.
  outcome = tests.run(folder.lock, limit, :discard) catch e {
    _ = folder.restore(undo)
    fail e
  }

  // After an edit, there's no telling whether the tests judged the fault or the edit.
  if folder.restore(undo) is not :exactly { fail Edited { file: folder.top.name_of(source.file) } }
  match outcome {
    :passed => :survived
    :failed => :caught
    :timed_out => :timed_out
    :past_the_guess => none
  }
}
