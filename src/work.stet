// What a run has to try in each source, and how far it has got there.
import io
import ./exchange
import ./journal
import ./sources { Source }
import ./stale
import ./tried { Tried }
import ./verdicts { Trial, Verdict }

pub data Work { files: List<FileWork> }

// `source` is as the run first read it. `due` has those of its trials that this run is to make.
pub data FileWork {
  source: Source,
  trials: List<Trial>,
  due: List<Trial> = [],
  tried: Tried = Tried {},
}

// Nothing is due until `choose` has been called.
pub fn Work.of(take found: List<Source>) -> Work {
  var files = List<FileWork>()
  for source in take found {
    trials = verdicts.trials_in(source)
    files.push(FileWork { source, trials })
  }

  Work { files }
}

// Takes up from the saved verdicts. Both maps go by the trials' keys.
pub fn Work.choose(edit self, known: Map<Text, Verdict>, reasons: Map<Text, Text>, is_retry: Bool) {
  for edit file in @files {
    for trial in file.trials {
      verdict = known.get(trial.key)
      if verdict is not none { file.tried = file.tried.through(trial.fault) }
      if is_due(verdict, is_retry, reasons.has(trial.key)) { file.due.push(trial) }
    }
  }
}

table is_due(verdict: Verdict?, is_retry: Bool, is_accepted: Bool) -> Bool {
  none            | _    | _     => true
  some(:survived) | true | false => true
  _               | _    | _     => false
}

pub fn Work.trial_count(self) -> Int { @files.sum(file => file.trials.size) }
pub fn Work.due_count(self) -> Int { @files.sum(file => file.due.size) }
pub fn Work.file_names(self) -> List<Text> { @files.map(file => file.source.file) }

pub fn Work.into_trials(take self) -> List<Trial> {
  var all = List<Trial>()
  for file in take @files { all.append(take file.trials) }
  all
}

// Names the tried faults that are back in their files. A stop for help has named its own file's.
pub fn Work.warn_of_stale_saves(self, top: io.Folder) {
  on_record = journal.load(top)?.file
  for file in @files {
    source = file.source
    if file.tried.is_nothing() or on_record == source.file { continue }
    current = exchange.read_if_present(top, source.file) else continue
    for sighting in stale.find(source.contents, current, source.language, file.tried) {
      io.print_error(sighting.describe(top.name_of(source.file)))
    }
  }
}
