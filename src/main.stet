// The command line, and what each way of ending prints and exits with.
import cli
import error
import io
import settings
import sockets
import ./acceptances { Reason }
import ./accepted_file
import ./accepting
import ./backup
import ./campaign { Plan, Refusal }
import ./cleaning
import ./exchange
import ./journal
import ./locked_folder { LockedFolder }
import ./overlap
import ./planting
import ./progress
import ./reporting
import ./sources { Selection }
import ./own_folder
import ./test_command { TestCommand }
import ./verdicts { Report }
import ./file_times

// Every swap goes through the function that saves the undo record first.
claim before io.Folder.swap(_, _, target, _) inside exchange.swap_with_spare {
  last journal.save(_, saved) returned _ and saved.file == target
}

claim never uses io.Folder.stage except [exchange.attempt]

// The record is only cleared by the functions that first see to it that the fault is durably gone.
claim never uses journal.clear except [planting.close_record]
claim never uses planting.close_record except [planting.restore, planting.resolve]

// Only `clean` removes the folder that the record is in, and it recovers first.
claim never uses io.Folder.remove_tree except [cleaning.clean]

claim never uses backup.remove except [journal.clear, progress.drop_backup]

// No other command changes the acceptances.
claim never uses accepted_file.save except [
  accepting.accept,
  accepting.unaccept,
  accepting.drop_lapsed,
]

// There's no other way to change a source or to lose a record.
claim never uses files except [
  files.read,
  io.Folder.sync,
  io.File.lock,
  LockedFolder.open,
  TestCommand.run,
  io.Folder.stage,
  io.Folder.swap,
  accepted_file.save,
  backup.remove_unfinished,
  file_times.advance,
  journal.save,
  journal.save_with_copy,
  journal.clear,
  overlap.reserve,
  overlap.release,
  progress.Progress.save,
  progress.drop_backup,
  own_folder.prepare,
  own_folder.remove,
  own_folder.remove_spare,
]

// Plants small faults in the source files of FOLDER, to see whether the tests catch them.
type Faultline =
  | list(folder: cli.File, ListOptions)  // print the faults that a run would try
  | run(folder: cli.File, RunOptions)  // try each fault, and print those that no test caught
  | report(folder: cli.File)  // print the results so far
  | accept(folder: cli.File, place: Places, AcceptOptions)  // mark survivors as harmless
  | unaccept(folder: cli.File, place: List<Text>, UnacceptOptions)  // take acceptances back
  | recover(folder: cli.File)  // remove the fault that a killed run left
  | resolved(folder: cli.File, ResolvedOptions)  // say that you have removed that fault by hand
  | clean(folder: cli.File)  // remove any fault and all that's kept for FOLDER, but not acceptances

data ListOptions {
  only: List<Text>,  // only the files that match, as in .gitignore
  skip: List<Text>,  // leave out the files that match
}

data RunOptions {
  test: ShellLine,   // the shell command that runs the tests, in FOLDER
  only: List<Text>,  // only the files that match, as in .gitignore
  skip: List<Text>,  // leave out the files that match
  // for each run of the tests (default: a guess, past which a fault gets no verdict)
  timeout: Timeout?,
  fresh: Bool,  // forget the saved verdicts, and start over
  retry: Bool,  // try the survivors again, and keep the other verdicts
} where not (fresh and retry), "--retry can't be used with --fresh"

data AcceptOptions {
  reason: Reason,  // why they're harmless, in one line
}

data UnacceptOptions {
  lapsed: Bool,  // drop those that have lapsed, in place of naming any
}

data ResolvedOptions {
  force: Bool,  // even though a line of your own reads as the fault
}

type Places = List<Text> where it.size > 0
type ShellLine = Text where not it.is_blank(), "can't be blank"
type Timeout = Duration where it > 0s, "has to be more than 0s"

Faultline is cli.Cli
ListOptions is cli.Cli { only as "--only PATTERN", skip as "--skip PATTERN" }
AcceptOptions is cli.Cli { reason as "--reason TEXT" }

RunOptions is cli.Cli {
  test as "--test COMMAND"
  only as "--only PATTERN"
  skip as "--skip PATTERN"
}

const exit_not_all_caught = 1
const exit_failed = 2
const exit_needs_help = 3

fn list(folder: Path, options: ListOptions) -> u8 {
  top = io.Folder.open_to_read(folder)
  selection = Selection { only: options.only, skip: options.skip }
  for trial in reporting.list(top, selection) { Console.print(trial.description) }
  0
}

fn run(folder: Path, options: RunOptions) -> u8 {
  plan = Plan {
    tests: TestCommand { line: options.test, folder },
    selection: Selection { only: options.only, skip: options.skip },
    timeout: options.timeout,
    is_fresh: options.fresh,
    is_retry: options.retry,
  }

  conclude(campaign.run(LockedFolder.open(folder), plan))
}

fn accept(folder: Path, places: [Text], options: AcceptOptions) -> u8 {
  locked = LockedFolder.open(folder)
  accepting.accept(locked.top, places, options.reason)
  0
}

fn unaccept(folder: Path, places: [Text], options: UnacceptOptions) -> u8 {
  if places.is_empty() != options.lapsed {
    return stop(exit_failed, "unaccept takes either places or --lapsed")
  }

  locked = LockedFolder.open(folder)
  if options.lapsed {
    accepting.drop_lapsed(locked.top)
  } else {
    accepting.unaccept(locked.top, places)
  }

  0
}

fn recover(folder: Path) -> u8 {
  locked = LockedFolder.open(folder)
  had_fault = locked.recover()
  overlap.check_recovered(locked.top)
  if not had_fault { io.print_error("no fault is planted") }
  0
}

fn mark_resolved(folder: Path, options: ResolvedOptions) -> u8 {
  locked = LockedFolder.open(folder)
  mended = planting.resolve(locked.top, options.force)
  overlap.check_recovered(locked.top)
  io.print_error(match mended {
    some(file) => "{file}: taken as mended"
    none => "no fault is planted"
  })

  0
}

fn clean(folder: Path) -> u8 {
  cleaning.clean(LockedFolder.open(folder))
  0
}

fn conclude(report: Report) -> u8 {
  report.print()
  if report.is_clean() { 0 } else { exit_not_all_caught }
}

fn execute(command: Faultline) -> u8 {
  match command {
    :list(folder, options) => list(folder.path(), options)
    :run(folder, options) => run(folder.path(), options)
    :accept(folder, places, options) => accept(folder.path(), places, options)
    :unaccept(folder, places, options) => unaccept(folder.path(), places, options)
    :recover(folder) => recover(folder.path())
    :resolved(folder, options) => mark_resolved(folder.path(), options)
    :clean(folder) => clean(folder.path())
    :report(folder) => conclude(reporting.report(io.Folder.open_to_read(folder.path())))
  }
}

fn execute_and_explain(command: Faultline) -> u8 {
  execute(command) catch failure {
    match failure {
      planting.Unclear(unclear) => stop(exit_needs_help, explain_unclear(unclear))
      planting.CameBack(e) => {
        if e.removal is some(removal) { io.print_error(removal) }
        stop(exit_needs_help, explain_came_back(e))
      }
      exchange.TwoVersions(versions) => stop(exit_needs_help, explain_two_versions(versions))
      own_folder.Damaged(e) => stop(
        exit_needs_help,
        "{e.file} is damaged: {e.cause}. Delete it once you have checked your sources for a fault.",
      )
      locked_folder.NotRestored(e) => stop(
        exit_needs_help,
        "a fault may still be planted: {e.cause}. Put that right, and run `faultline recover`.",
      )
      planting.NotMended(e) => stop(exit_needs_help, explain_not_mended(e))
      planting.SaveDisplaced(e) => stop(
        exit_needs_help,
        "{e.file} was saved just as it was being replaced. Run `faultline recover` to get that version back.",
      )
      overlap.Unrecovered(e) => stop(
        exit_needs_help,
        "a run in {e.folder} may have a fault planted. Run `faultline recover` on that folder.",
      )
      locked_folder.InUse(_) =>
        stop(exit_failed, "another run, or a test that it started, is using this folder")
      overlap.Running(e) => stop(exit_failed, "another run is using {e.folder}")
      planting.Edited(e) =>
        stop(exit_failed, "{e.file} is being edited. It has no fault in it. Run again to go on.")
      Refusal(refusal) => stop(exit_failed, explain_refusal(refusal))
      reporting.NoCampaign(_) => stop(exit_failed, "no campaign has been started in this folder")
      accepting.Refusal(refusal) => refuse_change(refusal)
      accepted_file.Unreadable(e) => stop(
        exit_failed,
        "can't understand {e.file} at line {e.line}. Mend it by hand, as after a merge conflict.",
      )
      backup.NoPlace(_) => stop(
        exit_failed,
        "a copy of the undo record has to be kept outside the folder. Set XDG_STATE_HOME to a place for it.",
      )
      cleaning.NoStateFolder(_) => stop(
        exit_failed,
        "can't look for this folder's copies. Set HOME or XDG_STATE_HOME as it was for the runs",
      )
      settings.Invalid(e) => stop(exit_failed, "{e}")
      test_command.Interrupted(_) => stop(exit_failed, "interrupted, with no fault left behind")
      io.Error(e) if e.reason is :unsupported => stop(
        exit_failed,
        "{e}. The disk has to be able to swap two files, and keep their times to the second.",
      )
      io.Error(e) => stop(exit_failed, "{e}")
      error.Error(e) => stop(exit_failed, "{e}")
    }
  }
}

fn stop(exit_code: u8, message: Str) -> u8 {
  io.print_error("faultline: {message}")
  exit_code
}

fn explain_refusal(refusal: Refusal) -> Text {
  match refusal {
    :no_faults => "found no comparison or constant to change"
    :other_tests(saved_line) =>
      "the saved verdicts are for `{saved_line}`. Use that command, or add --fresh"
    :tests_broke(log) => "the tests have stopped passing with no fault planted, so the latest run's catches don't count. See {log}"
    :tests_fail_first(log) => "the tests don't pass even with no fault planted. See {log}"
  }
}

fn refuse_change(refusal: accepting.Refusal) -> u8 {
  match refusal {
    :may_be_planted(file) =>
      stop(exit_needs_help, "{file} may have a fault in it. Run `faultline recover` first.")
    :not_a_survivor(place) =>
      stop(exit_failed, "{place} isn't a survivor in its file as that now stands")
    :not_accepted(place) => stop(exit_failed, "{place} has no acceptance that holds")
    :ambiguous(place) => stop(exit_failed, "{place} could be in either of two files. Rename one.")
  }
}

fn explain_unclear(unclear: planting.Unclear) -> Text {
  (file, fault) = (unclear.file, unclear.fault)
  var text = "can't tell where the fault in {file} is now, so nothing was changed.\n"
  text += "{unclear.planted_at.in_file(file)}: `{fault.correct}` was changed to `{fault.faulty}` here"
  for guess in unclear.guesses { text += "\n{guess.in_file(file)}: it may be here now" }
  for sighting in unclear.earlier { text += "\n{sighting.describe(file)}" }
  text + "\nTake the fault out by hand, and then run `faultline resolved`."
}

fn explain_came_back(e: planting.CameBack) -> Text {
  """
    {e.earlier.map(sighting => sighting.describe(e.file)).join("\n")}
    An editor may have saved an old copy. Mend it by hand, and then run `faultline recover`.
    If you mean to have it so, run `faultline resolved` with --force.
    """
}

fn explain_not_mended(e: planting.NotMended) -> Text {
  (place, fault) = (e.at.in_file(e.file), e.fault)
  if e.is_removable {
    """
      {place} still reads as the fault. Run `faultline recover`, or put `{fault.correct}` back by hand.
      If you mean to have `{fault.faulty}` there, write it again after `faultline resolved`.
      """
  } else {
    """
      {place} still reads as the fault. If it is, put `{fault.correct}` back by hand.
      If you mean to have `{fault.faulty}` there, run `faultline resolved` with --force.
      """
  }
}

fn explain_two_versions(versions: exchange.TwoVersions) -> Text {
  """
    {versions.file} was saved just as it was being replaced, and has changed again since.
    The other version is in {versions.spare}.
    Merge what you need from it, delete it, and then run this command again.
    """
}

// A signal stops the tests, and this is how long there is to remove the fault after that.
const signal_grace = 1m

// This is public for the tests in scenarios/.
pub fn main() -> u8 {
  command = cli.read<Faultline>("faultline") catch e { return cli.report(e) }
  (exit_code, received) = sockets.until_signal([:int, :term, :hup, :quit], signal_grace, () => {
    execute_and_explain(command)
  })

  if received is some(signal) { Signals.exit_with_signal(signal) }
  exit_code
}
