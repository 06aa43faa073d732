// What a campaign saves, so that it can be resumed and reported on.
import io
import json { Json }
import ./backup
import ./sources { Selection }
import ./own_folder { progress_file }
import ./verdicts { Verdict }

pub data Progress {
  test_line: Text,
  selection: Selection,
  verdicts: Map<Text, Verdict>,  // by each trial's key
  // Tests that have broken seem to catch everything. So these are the keys of the catches that were
  // made since the tests last passed with no fault planted.
  unconfirmed: Set<Text> = Set(),
  former_survivors: Set<Text> = Set(),  // those of the unconfirmed catches that a retry made
}

pub Progress is Json { is_saved = true }

pub fn Progress.record(edit self, key: Str, verdict: Verdict) {
  claim @verdicts.get(key) == verdict
  claim verdict is :survived or @unconfirmed.has(key)
  claim every other, earlier in old @verdicts { other == key or @verdicts.get(other) == earlier }
  claim every other in old @unconfirmed { @unconfirmed.has(other) }
  claim every other: Text {
    @former_survivors.has(other)
      == ((old @former_survivors).has(other)
        or (other == key and verdict is not :survived and (old @verdicts).get(key) == :survived))
  }

  if verdict is not :survived {
    _ = @unconfirmed.add(key)
    if @verdicts.get(key) == :survived { _ = @former_survivors.add(key) }
  }

  @verdicts[key] = verdict
}

pub fn Progress.confirm(edit self) {
  claim identical(@verdicts, old @verdicts) and @unconfirmed.is_empty()
  claim @former_survivors.is_empty()

  @unconfirmed = Set()
  @former_survivors = Set()
}

pub fn Progress.forget_unconfirmed(edit self) {
  claim every key: Text {
    if (old @former_survivors).has(key) {
      @verdicts.get(key) == :survived
    } else if (old @unconfirmed).has(key) {
      @verdicts.get(key) is none
    } else {
      @verdicts.get(key) == (old @verdicts).get(key)
    }
  }

  @verdicts.retain((key, _) => not @unconfirmed.has(key))
  for key in @former_survivors { @verdicts[key] = :survived }
  @unconfirmed = Set()
  @former_survivors = Set()
}

pub fn load(top: io.Folder) -> Progress? {
  own_folder.load<Progress>(top, progress_file) else backup.load<Progress>(top, progress_file)
}

pub fn Progress.save(self, top: io.Folder) {
  claim if succeeds {
    any io.Folder.save(_, path, saved, _, is_durable) returned _ {
      path == progress_file and saved == json.encode(self).bytes and is_durable
    }
  }

  // No older copy is left, to be read if the tests remove the original.
  claim if succeeds {
    any backup.save(_, path, saved) returned _ {
      path == progress_file and saved == json.encode(self).bytes
    }
  }

  own_folder.prepare(top)
  encoded = json.encode(self)
  top.save(progress_file, encoded)
  backup.save(top, progress_file, encoded)
}

// For when no more tests will run. A copy that stayed would give its verdicts to a new clone.
pub fn drop_backup(top: io.Folder) { backup.remove(top, progress_file) }
