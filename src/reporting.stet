// What `list` and `report` show. They change nothing and take no lock, so they can be used during a
// run, and have to see past its fault.
import io
import ./acceptances
import ./accepted_file
import ./exchange { read_if_present }
import ./journal { Undo }
import ./locate
import ./overlap
import ./progress
import ./sources { Selection, Source }
import ./verdicts { Report, Trial }

pub data NoCampaign {}

// Returns the trials that a run would have, once it had removed any fault that's planted now.
pub fn list(top: io.Folder, selection: Selection) -> List<Trial> {
  verdicts.trials(View.of(top, selection).found)
}

pub fn report(top: io.Folder) -> Report {
  accepted = accepted_file.load(top)
  saved = progress.load(top) else fail NoCampaign {}
  var view = View.of(top, saved.selection)
  trials = verdicts.trials(view.found)

  // An acceptance holds or lapses even if the selection leaves its file out.
  view.add(top, sources.named(top, acceptances.files(accepted), besides: view.found))
  standings = acceptances.standings(accepted, view.found)

  // A fault that can't be placed, or that's another folder's, may be all that has changed a
  // passage.
  lapsed = standings.filter(standing => {
    standing.trial is none and not view.in_doubt.has(standing.acceptance.anchor.file)
  })

  if not lapsed.is_empty() and overlap.running(top) is none and overlap.unrecovered(top) is none {
    acceptances.warn_of_lapses(lapsed)
  }

  Report.of(trials, saved.verdicts, saved.unconfirmed, acceptances.reasons(standings))
}

// Sources as they'd be with no fault planted. Those that are `in_doubt` may still hold one.
type View { found: List<Source> = [], in_doubt: List<Text> = [], record: Undo? = none }

// Reads the selected sources, and warns if they may have a fault in them.
fn View.of(top: io.Folder, selection: Selection) -> View {
  var view = View {}
  view.add(top, sources.find(top, selection))
  if view.record is some(undo) {
    io.print_error("{undo.file} may have a fault in it, from a run that's under way or was killed")
  }

  if overlap.unrecovered(top) is some(folder) {
    io.print_error("a run in {folder} may have a fault planted")
  }

  view
}

// Takes in sources that have just been read.
fn View.add(edit self, top: io.Folder, take more: List<Source>) {
  @record = journal.load(top)
  for edit source in more {
    // A run may be under way. The record only speaks for a version that was there both before it
    // was loaded and after.
    while read_if_present(top, source.file) is some(again) and again != source.contents {
      source.contents = again
      @record = journal.load(top)
    }

    if @record is some(undo)
        and undo.file == source.file
        and not see_past_fault(undo, edit source) {
      @in_doubt.push(source.file)
    }
  }

  @found.append(more)
}

// Takes the record's fault out of this copy of its file. Returns false if one may be left in it.
fn see_past_fault(undo: Undo, edit source: Source) -> Bool {
  // The record is being kept for earlier faults, which are never removed.
  if undo.own_fault() is :out { return false }

  match locate.find(undo.fault, undo.language(), undo.original, source.contents) {
    :planted(at) => source.contents = undo.fault.removed_from(source.contents, at)
    :removed => {}
    :unclear(_) => return false
  }

  true
}
