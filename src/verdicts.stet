// What the tests made of each fault, and the report on that.
import ./faults { Fault }
import ./lines { Lines }
import ./sources { Source }

pub table Verdict | label: Str {
  caught          | "caught"
  timed_out       | "timed out"
  survived        | "survived"
}

// One fault of the campaign. It has no verdict until it has been tried.
pub data Trial { source_index: Size, fault: Fault, description: Text, verdict: Verdict? }

pub fn trials(found: [Source]) -> List<Trial> {
  var all = List<Trial>()
  for source_index, source in found {
    source_lines = Lines.of(source.contents)
    for fault in faults.candidates(source.contents, source.language) {
      description = source_lines.describe(source.file, fault)
      all.push(Trial { source_index, fault, description, verdict: none })
    }
  }

  all
}

pub data Report { survivors: List<Text>, caught: Int, timed_out: Int, untried: Int }

pub fn Report.of(all: [Trial]) -> Report {
  Report {
    survivors: all.filter(trial => trial.verdict == :survived).map(trial => trial.description),
    caught: all.count(trial => trial.verdict == :caught),
    timed_out: all.count(trial => trial.verdict == :timed_out),
    untried: all.count(trial => trial.verdict is none),
  }
}

pub fn Report.is_clean(self) -> Bool { @survivors.is_empty() and @untried == 0 }

pub fn Report.print(self) {
  for survivor in @survivors { Console.print("{survivor} survived") }
  Console.print(
    "{@caught} caught, {@timed_out} timed out, {@survivors.size} survived, {@untried} not tried"
  )
}
