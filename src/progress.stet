// What a campaign saves, so that it can be resumed and reported on.
import io
import json { Json }
import ./sources { Selection }
import ./state_folder { progress_file }
import ./verdicts { Verdict }

// `verdicts` is by each trial's key.
pub data Progress { test_line: Text, selection: Selection, verdicts: Map<Text, Verdict> }

pub Progress is Json { is_saved = true }

pub fn load(top: io.Folder) -> Progress? { state_folder.load<Progress>(top, progress_file) }

pub fn Progress.save(self, top: io.Folder) {
  state_folder.prepare(top)
  top.save(progress_file, json.encode(self))
}
