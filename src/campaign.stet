// Tries each fault in turn against the tests.
import io
import tasks
import ./faults { Fault }
import ./journal { Undo }
import ./planting { Edited, Restored }
import ./sources { Selection, Source }
import ./state_folder
import ./test_command { TestCommand }
import ./verdicts { Report, Verdict }

pub data Plan { tests: TestCommand, selection: Selection, timeout: Duration? }

pub type Refusal = in_use | no_faults | tests_fail_first(log: Text)

// The tests of a run that was just killed take a moment to die, and hold the lock until then.
const lock_wait = 2s

// The system releases the lock however the program ends, so it's never left stale.
pub type LockedFolder { pub readonly top: io.Folder, lock: io.Lock }

pub fn LockedFolder.open(path: Path) -> LockedFolder {
  top = io.Folder.open_to_edit(path)
  lock = top.lock(lock_wait) catch io.Error { reason: :busy, .. } { fail Refusal.in_use }
  LockedFolder { top, lock }
}

// Removes the fault that an earlier run left, and says so. Returns false if there was none.
pub fn LockedFolder.recover(self) -> Bool {
  (file, restored) = tasks.uncanceled(forever, () => planting.recover(@top)) else return false
  io.print_error("{file}: {restored.description}")
  true
}

pub fn LockedFolder.run(self, plan: Plan) -> Report {
  _ = @recover()
  found = sources.find(@top, plan.selection)
  var trials = verdicts.trials(found)
  if trials.is_empty() { fail Refusal.no_faults }

  usual_time = @time_clean_run(plan) else fail Refusal.tests_fail_first(@log_name())
  timeout = plan.timeout else max(usual_time * 10, 1m)
  count = trials.size
  for index, edit trial in trials {
    verdict = @try_fault(found[trial.source_index], trial.fault, plan.tests, timeout)
    trial.verdict = verdict
    io.print_error("[{index + 1}/{count}] {trial.description} {verdict.label}")
  }

  Report.of(trials)
}

fn LockedFolder.log_name(self) -> Text { @top.name_of(state_folder.log_file) }

// Runs the tests with no fault planted. Returns how long they took, or none if they didn't pass.
fn LockedFolder.time_clean_run(self, plan: Plan) -> Duration? {
  state_folder.prepare(@top)
  log = plan.tests.folder.inside(state_folder.log_file) else panic("the log's name is valid")
  started = Clock.monotonic()
  outcome = plan.tests.run(@lock, plan.timeout else forever, :file(log, :truncate))
  if outcome is :passed { Clock.monotonic() - started } else { none }
}

fn LockedFolder.try_fault(
  self,
  source: Source,
  fault: Fault,
  tests: TestCommand,
  timeout: Duration,
) -> Verdict {
  undo = planting.plant(@top, source.file, source.contents, fault) catch e {
    _ = @recover()
    fail e
  }

  // The output is dropped, since a fault that prints forever would leave no room to restore the
  // file.
  outcome = tests.run(@lock, timeout, :discard) catch e {
    _ = @restore(undo)
    fail e
  }

  // After an edit, there's no telling whether the tests judged the fault or the edit.
  if @restore(undo) is not :exactly { fail Edited { file: @top.name_of(source.file) } }
  match outcome {
    :passed => :survived
    :failed => :caught
    :timed_out => :timed_out
  }
}

fn LockedFolder.restore(self, undo: Undo) -> Restored {
  tasks.uncanceled(forever, () => planting.restore(@top, undo))
}
