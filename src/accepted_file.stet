// The file of acceptances, which the developer commits. Each has a line for people to read, and
// below that its anchor.
import io
import json
import ./acceptances { Acceptance, Anchor, Reason, Standing }
import ./sources

pub const name = "faultline-accepted.txt"

const heading = "# Faults that were accepted as harmless. See `faultline accept --help`."

pub data Unreadable { file: Text, line: Int }

pub fn load(top: io.Folder) -> List<Acceptance> {
  saved = top.read(name) catch io.Error { reason: :missing, .. } { return [] }
  parse(top.name_of(name), saved)
}

// Follows each acceptance into its file as that is on the disk, where no fault should be planted.
pub fn load_standings(top: io.Folder) -> List<Standing> {
  all = load(top)
  acceptances.standings(all, sources.named(top, acceptances.files(all)))
}

// The caller holds the folder's lock.
pub fn save(top: io.Folder, all: [Acceptance]) {
  claim before io.Folder.save(_, path, _, _, is_durable) { path == name and is_durable }
  claim never uses files except [io.Folder.save]

  top.save(name, written(all))
}

// Keeping each file's acceptances together lets git merge those that are made in different files.
fn written(all: [Acceptance]) -> Text {
  var text = "{heading}\n"
  for acceptance in all.sorted_by(acceptance => acceptance.anchor.file[..]) {
    anchor = acceptance.anchor
    text += "\n{introduction(anchor)}{acceptance.reason}\n  {json.encode(anchor)}\n"
  }

  text
}

fn introduction(anchor: Anchor) -> Text { "{anchor.describe()} accepted: " }

fn parse(file: Str, saved: [u8]) -> List<Acceptance> {
  var all = List<Acceptance>(), summary: Str? = none, number = 0, first_line = 0
  for raw in saved.split('\n') {
    number += 1
    line = raw.utf8()?.trim_suffix("\r") else fail Unreadable { file, line: number }
    if line.is_blank() or line == heading { continue }
    if summary.take() is some(first) {
      all.push(parse_entry(first, line) else fail Unreadable { file, line: first_line })
    } else {
      summary = line
      first_line = number
    }
  }

  if summary is not none { fail Unreadable { file, line: first_line } }
  all
}

// The two lines have to agree, or a reviewer would read of one fault while another was excused.
fn parse_entry(summary: Str, encoded: Str) -> Acceptance? {
  anchor = json.decode_saved<Anchor>(encoded) catch _ { return none }
  if not is_inside_folder(anchor.file) { return none }
  Acceptance { anchor, reason: try Reason.of(try summary.strip_prefix(introduction(anchor))) }
}

fn is_inside_folder(file: Str) -> Bool {
  not file.has(0) and file.split('/').all(part => part is not "" | "." | "..")
}
