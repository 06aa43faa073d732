// What a campaign saves, so that it can be resumed and reported on.
import io
import json { Json }
import ./backup
import ./sources { Selection }
import ./state_folder { progress_file }
import ./verdicts { Verdict }

pub data Progress {
  test_line: Text,
  selection: Selection,
  verdicts: Map<Text, Verdict>,  // by each trial's key
  // Tests that have broken seem to catch everything. So these are the keys of the catches that were
  // made since the tests last passed with no fault planted.
  unconfirmed: Set<Text> = Set(),
}

pub Progress is Json { is_saved = true }

pub fn Progress.record(edit self, key: Str, verdict: Verdict) {
  claim @verdicts.get(key) == verdict
  claim verdict is :survived or @unconfirmed.has(key)
  claim every other, earlier in old @verdicts { other == key or @verdicts.get(other) == earlier }
  claim every other in old @unconfirmed { @unconfirmed.has(other) }

  @verdicts[key] = verdict
  if verdict is not :survived { _ = @unconfirmed.add(key) }
}

pub fn Progress.confirm(edit self) {
  claim identical(@verdicts, old @verdicts) and @unconfirmed.is_empty()

  @unconfirmed = Set()
}

pub fn Progress.forget_unconfirmed(edit self) {
  claim every key: Text {
    @verdicts.get(key) == if (old @unconfirmed).has(key) { none } else { (old @verdicts).get(key) }
  }

  @verdicts.retain((key, _) => not @unconfirmed.has(key))
  @unconfirmed = Set()
}

pub fn load(top: io.Folder) -> Progress? {
  state_folder.load<Progress>(top, progress_file) else backup.load<Progress>(top, progress_file)
}

pub fn Progress.save(self, top: io.Folder) {
  claim if succeeds {
    any io.Folder.save(_, path, saved, _, is_durable) returned _ {
      path == progress_file and saved == json.encode(self).bytes and is_durable
    }
  }

  state_folder.prepare(top)
  encoded = json.encode(self)
  top.save(progress_file, encoded)
  backup.save(top, progress_file, encoded)
}

// For when no more tests will run. A copy that stayed would give its verdicts to a new clone.
pub fn drop_backup(top: io.Folder) { backup.remove(top, progress_file) }
