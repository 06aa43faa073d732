// What the tests made of each fault, and the report on that.
import io
import printf
import ./faults { Fault }
import ./lines { Lines, Position }
import ./sources { Source }
import ./own_folder { digest }

pub table Verdict | label: Str {
  caught          | "caught"
  timed_out       | "timed out"
  survived        | "survived"
}

// One fault of the campaign. `key` names it from one run to the next, for as long as its file has
// the same contents.
pub data Trial { fault: Fault, position: Position, key: Text, description: Text }

pub fn trials(found: [Source]) -> List<Trial> {
  var all = List<Trial>()
  for source in found { add_trials(source, edit all) }
  all
}

pub fn trials_in(source: Source) -> List<Trial> {
  var all = List<Trial>()
  add_trials(source, edit all)
  all
}

fn add_trials(source: Source, edit all: List<Trial>) {
  source_lines = Lines.of(source.contents)
  version = digest(source.contents)
  for fault in faults.candidates(source.contents, source.language) {
    position = source_lines.position(fault.at)
    all.push(Trial {
      fault,
      position,
      key: key_of(source.file, version, fault),
      description: position.describe(source.file, fault.correct, fault.faulty),
    })
  }
}

// Saved keys with a space in place of the @ went by a line's text, and mustn't match.
fn key_of(file: Str, version: Str, fault: Fault) -> Text { "{file} {version}@{fault.at}" }

// This undoes `key_of`. A file's name may have spaces, but a version has none.
fn file_in(key: Str) -> Text { key.cut_last(' ').0 }

// In any of their versions. A file is there once for each survivor.
pub fn files_with_survivors(known: Map<Text, Verdict>) -> List<Text> {
  known.filter_map((key, verdict) => if verdict is :survived { file_in(key) } else { none })
}

// `unconfirmed` counts those of the caught and timed out faults that broken tests might explain.
pub data Report {
  accepted: List<Excused>,
  survivors: List<Text>,
  caught: Int,
  timed_out: Int,
  untried: Int,
  unconfirmed: Int,
}

pub data Excused { description: Text, reason: Text }

// `reasons` has the acceptances that hold, by their trials' keys.
pub fn Report.of(
  all: [Trial],
  known: Map<Text, Verdict>,
  unconfirmed: Set<Text>,
  reasons: Map<Text, Text>,
) -> Report {
  // No survivor is left out, and a fault that's untried or unconfirmed doesn't pass for caught.
  claim every trial in all {
    if known.get(trial.key) == :survived {
      match reasons.get(trial.key) {
        some(reason) => result.accepted.has(Excused { description: trial.description, reason })
        none => result.survivors.has(trial.description)
      }
    }
  }

  claim result.is_clean() == every trial in all {
    not unconfirmed.has(trial.key) and match known.get(trial.key) {
      some(:caught | :timed_out) => true
      some(:survived) => reasons.has(trial.key)
      none => false
    }
  }

  // Only a fault that survived counts as accepted.
  claim every fault in result.accepted {
    any trial in all {
      trial.description == fault.description
        and known.get(trial.key) == :survived
        and reasons.get(trial.key) == fault.reason
    }
  }

  Report {
    accepted: all.filter_map(trial => {
      if known.get(trial.key) != :survived { return none }
      Excused { description: trial.description, reason: try reasons.get(trial.key) }
    }),
    survivors: all
      .filter(trial => known.get(trial.key) == :survived and not reasons.has(trial.key))
      .map(trial => trial.description),
    caught: all.count(trial => known.get(trial.key) == :caught),
    timed_out: all.count(trial => known.get(trial.key) == :timed_out),
    untried: all.count(trial => not known.has(trial.key)),
    unconfirmed: all.count(trial => unconfirmed.has(trial.key)),
  }
}

pub fn Report.is_clean(self) -> Bool {
  @survivors.is_empty() and @untried == 0 and @unconfirmed == 0
}

pub fn Report.print(self) {
  for fault in @accepted {
    Console.print("{fault.description} accepted: {printable(fault.reason)}")
  }

  for survivor in @survivors { Console.print("{survivor} survived") }
  counts =
    "{@caught} caught, {@timed_out} timed out, {@survivors.size} survived, {@untried} not tried"
  Console.print(if @accepted.is_empty() { counts } else { "{counts}, {@accepted.size} accepted" })

  if @unconfirmed > 0 {
    catches = @unconfirmed.with_noun("catch", "catches")
    io.print_error(
      "{catches} can't be trusted until a run sees the tests pass with no fault planted"
    )
  }
}

// A reason may have come from anyone who can commit.
pub fn printable(reason: Str) -> Text {
  reason.split('\t').map(part => printf.replace_control_chars(part)).join("\t")
}

expect printable("a\tb\u{1b}") == "a\tb\u{fffd}"
