// The survivors that the developer has accepted as harmless, and which faults those are now.
import io
import json { Json }
import ./lines { Position }
import ./passages { Passage, ExactLines }
import ./sources { Source }
import ./own_folder { digest }
import ./verdicts { Trial }

pub type Reason = Text where is_one_line(it), "has to be one line, and not blank"

fn is_one_line(text: Str) -> Bool {
  not text.is_blank()
    and not text.chars.any(c => c is '\n'..='\r' | '\u{85}' | '\u{2028}' | '\u{2029}')
}

// A fault, as it was when it was accepted.
pub data Anchor {
  file: Text,
  position: Position,
  correct: Text,
  faulty: Text,
  version: Text,      // the digest of the file's contents
  passage: Passage?,  // none if it occurred more than once
}

pub Anchor is Json { is_saved = true }

pub fn Anchor.describe(self) -> Text { @position.describe(@file, @correct, @faulty) }

pub data Acceptance { anchor: Anchor, reason: Reason }

// One source as it now stands, with no fault planted.
pub type Version { pub readonly trials: List<Trial>, file: Text, digest: Text, rows: ExactLines }

pub fn Version.of(source: Source) -> Version {
  Version {
    trials: verdicts.trials_in(source),
    file: source.file,
    digest: digest(source.contents),
    rows: ExactLines.of(source.contents),
  }
}

// `trial` is one of this version's.
pub fn Version.anchor(self, trial: Trial) -> Anchor {
  Anchor {
    file: @file,
    position: trial.position,
    correct: trial.fault.correct,
    faulty: trial.fault.faulty,
    version: @digest,
    passage: @rows.unique_passage(trial.position.line),
  }
}

// Returns the fault that was accepted, or none if the acceptance has lapsed.
fn Version.follow(self, anchor: Anchor) -> Trial? {
  claim if result is some(trial) { @trials.has(trial) and @is_accepted(trial, anchor) }
  claim if result is none {
    every trial in @trials { not @is_accepted(trial, anchor) }
  }

  line = if anchor.version == @digest {
    anchor.position.line
  } else {
    try @rows.find(try anchor.passage)
  }

  @trials.first_where(trial => {
    trial.position == Position { line, column: anchor.position.column }
      and trial.fault.correct == anchor.correct
      and trial.fault.faulty == anchor.faulty
  })
}

spec fn Version.is_accepted(self, trial: Trial, anchor: Anchor) -> Bool {
  trial.fault.correct == anchor.correct
    and trial.fault.faulty == anchor.faulty
    and trial.position.column == anchor.position.column
    and if anchor.version == @digest {
      trial.position.line == anchor.position.line
    } else {
      anchor.passage is some(passage) and @rows.has_only_at(passage, trial.position.line)
    }
}

// An acceptance, and the fault that it now holds for. That's none if it has lapsed.
pub data Standing { acceptance: Acceptance, trial: Trial? }

// As `list` prints it.
pub fn Standing.place(self) -> Text? { @trial?.position.in_file(@acceptance.anchor.file) }

// An acceptance whose file isn't in `found` has lapsed.
pub fn standings(all: [Acceptance], found: [Source]) -> List<Standing> {
  wanted = Set.of(files(all))
  var versions = Map<Text, Version>()
  for source in found {
    if wanted.has(source.file) { versions[source.file] = Version.of(source) }
  }

  all.map(acceptance => Standing {
    acceptance,
    trial: versions.get(acceptance.anchor.file)?.follow(acceptance.anchor),
  })
}

pub fn files(all: [Acceptance]) -> List<Text> { all.map(acceptance => acceptance.anchor.file) }

// By each trial's key. If two acceptances hold for one fault, the later gives the reason.
pub fn reasons(all: [Standing]) -> Map<Text, Text> {
  claim every key, reason in result {
    any standing in all {
      standing.trial?.key == key and standing.acceptance.reason == reason
    }
  }

  claim every standing in all {
    if standing.trial is some(trial) { result.has(trial.key) }
  }

  var by_key = Map<Text, Text>()
  for standing in all {
    if standing.trial is some(trial) { by_key[trial.key] = standing.acceptance.reason }
  }

  by_key
}

pub fn warn_of_lapses(all: [Standing]) {
  for standing in all.filter(standing => standing.trial is none) {
    Acceptance { anchor, reason } = standing.acceptance
    io.print_error("the acceptance of {anchor.describe()} has lapsed: {verdicts.printable(reason)}")
  }
}
