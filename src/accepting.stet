// The commands that change the acceptances. The caller holds the folder's lock.
import io
import ./acceptances { Acceptance, Anchor, Reason, Standing, Version }
import ./accepted_file
import ./journal
import ./overlap
import ./progress
import ./sources { Source }
import ./verdicts { Verdict }

pub type Refusal =
  | may_be_planted(file: Text)
  | not_a_survivor(place: Text)
  | ambiguous(place: Text)
  | not_accepted(place: Text)

pub fn accept(top: io.Folder, places: [Text], reason: Reason) {
  claim before accepted_file.save { was_at_rest() and accepted_file.load returned _ }
  claim never uses files except [files.read, io.File.lock, accepted_file.save]

  check_at_rest(top)
  all = accepted_file.load(top)
  known = progress.load(top)?.verdicts else Map<Text, Verdict>()
  found = sources.named(top, verdicts.files_with_survivors(known))
  chosen = survivors_at(places, found, known)
  kept = all_but(acceptances.standings(all, found), standing => {
    standing.trial is some(trial) and chosen.has(trial.key)
  })

  accepted_file.save(top, kept + chosen.map((_, anchor) => Acceptance { anchor, reason }))
}

pub fn unaccept(top: io.Folder, places: [Text]) {
  claim before accepted_file.save { was_at_rest() and accepted_file.load returned _ }
  claim never uses files except [files.read, io.File.lock, accepted_file.save]

  check_at_rest(top)
  standings = accepted_file.load_standings(top)
  held = Set.of(standings.filter_map(standing => standing.place()))
  if places.first_where(place => not held.has(place)) is some(place) {
    fail Refusal.not_accepted(place)
  }

  unwanted = Set.of(places)
  kept = all_but(standings, standing => standing.place() is some(place) and unwanted.has(place))
  accepted_file.save(top, kept)
}

pub fn drop_lapsed(top: io.Folder) {
  claim before accepted_file.save { was_at_rest() and accepted_file.load returned _ }
  claim never uses files except [files.read, io.File.lock, io.Folder.sync, accepted_file.save]

  check_at_rest(top)
  standings = accepted_file.load_standings(top)
  kept = all_but(standings, standing => standing.trial is none)

  // An earlier try may have dropped them, and been stopped before that was durable.
  if kept.size == standings.size { return top.sync("") }

  // The lock doesn't keep out a run in a folder above or inside, whose fault would look like an
  // edit.
  check_at_rest(top)
  accepted_file.save(top, kept)
}

fn all_but(standings: [Standing], is_dropped: fn(Standing) -> Bool) -> List<Acceptance> {
  standings.filter(standing => not is_dropped(standing)).map(standing => standing.acceptance)
}

// Returns an anchor for each, by its trial's key.
fn survivors_at(places: [Text], found: [Source], known: Map<Text, Verdict>) -> Map<Text, Anchor> {
  wanted = Set.of(places)
  var chosen = Map<Text, Anchor>(), seen = Set<Text>()
  for source in found {
    version = Version.of(source)
    for trial in version.trials {
      place = trial.position.in_file(source.file)
      if not wanted.has(place) or known.get(trial.key) != :survived { continue }

      // Two files print alike if their names differ only in control characters.
      if not seen.add(place) { fail Refusal.ambiguous(place) }
      chosen[trial.key] = version.anchor(trial)
    }
  }

  if places.first_where(place => not seen.has(place)) is some(place) {
    fail Refusal.not_a_survivor(place)
  }

  chosen
}

// With a fault planted, the sources aren't as the developer wrote them.
fn check_at_rest(top: io.Folder) {
  if overlap.running(top) is some(folder) { fail overlap.Running { folder } }
  if journal.load(top) is some(undo) { fail Refusal.may_be_planted(top.name_of(undo.file)) }
  overlap.check_recovered(top)
}

spec fn was_at_rest() -> Bool {
  last journal.load returned none
    and last overlap.running returned none
    and last overlap.unrecovered returned none
}
