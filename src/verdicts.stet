// What the tests made of each fault, and the report on that.
import io
import ./faults { Fault }
import ./lines { Lines }
import ./sources { Source }
import ./state_folder { digest }

pub table Verdict | label: Str {
  caught          | "caught"
  timed_out       | "timed out"
  survived        | "survived"
}

// One fault of the campaign. `key` names it from one run to the next.
pub data Trial { source_index: Size, fault: Fault, key: Text, description: Text }

pub fn trials(found: [Source]) -> List<Trial> {
  var all = List<Trial>()
  for source_index, source in found {
    source_lines = Lines.of(source.contents)
    keys = line_keys(source_lines.trimmed(), digest(source.contents))
    var faults_on_line = Map<Int, Int>()
    for fault in faults.candidates(source.contents, source.language) {
      line = source_lines.position(fault.at).line
      faults_on_line.increment(line)
      key = "{source.file} {keys[line - 1]} {faults_on_line[line]}"
      all.push(Trial {
        source_index,
        fault,
        key,
        description: source_lines.describe(source.file, fault),
      })
    }
  }

  all
}

// A line is known by its text, so its verdicts outlast edits elsewhere. Lines that read the same
// can only be told apart by their numbers, so theirs last only while the whole file is unchanged.
fn line_keys(texts: [[u8]], file_digest: Str) -> List<Text> {
  var counts = Map<List<u8>, Int>()
  for text in texts { counts.increment(text) }
  List.filled_by(texts.size, index => {
    if counts[texts[index]] == 1 { digest(texts[index]) } else { "{file_digest}:{index + 1}" }
  })
}

// `unconfirmed` counts those of the caught and timed out faults that broken tests might explain.
pub data Report {
  survivors: List<Text>,
  caught: Int,
  timed_out: Int,
  untried: Int,
  unconfirmed: Int,
}

pub fn Report.of(all: [Trial], known: Map<Text, Verdict>, unconfirmed: Set<Text>) -> Report {
  // No survivor is left out, and a fault that's untried or unconfirmed doesn't pass for caught.
  claim every trial in all {
    if known.get(trial.key) == :survived { result.survivors.has(trial.description) }
  }

  claim result.is_clean() == every trial in all {
    known.get(trial.key) is some(:caught | :timed_out) and not unconfirmed.has(trial.key)
  }

  Report {
    survivors: all
      .filter(trial => known.get(trial.key) == :survived)
      .map(trial => trial.description),
    caught: all.count(trial => known.get(trial.key) == :caught),
    timed_out: all.count(trial => known.get(trial.key) == :timed_out),
    untried: all.count(trial => not known.has(trial.key)),
    unconfirmed: all.count(trial => unconfirmed.has(trial.key)),
  }
}

pub fn Report.is_clean(self) -> Bool {
  @survivors.is_empty() and @untried == 0 and @unconfirmed == 0
}

pub fn Report.print(self) {
  for survivor in @survivors { Console.print("{survivor} survived") }
  Console.print(
    "{@caught} caught, {@timed_out} timed out, {@survivors.size} survived, {@untried} not tried"
  )

  if @unconfirmed > 0 {
    catches = @unconfirmed.with_noun("catch", "catches")
    io.print_error(
      "{catches} can't be trusted until a run sees the tests pass with no fault planted"
    )
  }
}
