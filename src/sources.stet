// Chooses the files that faults may be planted in.
import file_details
import glob
import io
import json { Json }
import ./exchange { read_if_present }
import ./jsx
import ./syntax { Language }

// Both lists hold patterns in the syntax of .gitignore.
pub data Selection is Json { only: List<Text>, skip: List<Text> }

pub data Source { file: Text, language: Language, contents: List<u8> }

// Hidden files, other people's code, and the tests themselves.
const skipped_by_default = """
  .*
  node_modules/
  site-packages/
  vendor/
  test/
  tests/
  __tests__/
  test.*
  tests.*
  test_*
  conftest.py
  *_test.*
  *.test.*
  *.spec.*
  """

// Reads the selected sources, in the order of their names. Symbolic links aren't followed.
pub fn find(top: io.Folder, selection: Selection, is_quiet: Bool = false) -> List<Source> {
  // In any other encoding, the scanner could take a comment or a string for code.
  claim if succeeds {
    every source in result {
      source.contents.utf8() is not none and not source.contents.has(0)
    }
  }

  wanted = glob.parse_gitignore(selection.only.join("\n"))
  var found = List<Source>()
  for file in unskipped_files(top, selection.skip).sorted() {
    language = syntax.language_of(file) else continue
    if not selection.only.is_empty() and not wanted.ignores(file, false) { continue }
    match read_source(top, file, language) {
      :fit(source) => found.push(source)
      :unfit(flaw) => if not is_quiet { Log.line("skipping {file}: {flaw.reason}") }
    }
  }

  found
}

table Flaw   | reason: LogLine {
  hard_links | "replacing it would part it from its other hard links"
  encoding   | "it has a zero byte, or isn't valid UTF-8"
  jsx        | "it holds JSX"
}

type Fitness = fit(Source) | unfit(Flaw)

fn read_source(top: io.Folder, file: Str, language: Language) -> Fitness {
  if file_details.metadata_in(top, file) is some(metadata) and metadata.links > 1 {
    return :unfit(:hard_links)
  }

  contents = top.read(file)
  if contents.has(0) or contents.utf8() is none { return :unfit(:encoding) }
  if jsx.holds_jsx(file, contents) { return :unfit(:jsx) }
  :fit(Source { file, language, contents })
}

// Reads the sources as they now stand. Each of the `earlier` files that's still there is kept, even
// if it would now be left out, so that its survivors are too.
pub fn find_again(top: io.Folder, selection: Selection, earlier: [Text]) -> List<Source> {
  var found = find(top, selection, is_quiet: true)
  found.append(named(top, earlier, besides: found))
  found.sort_by(source => source.file[..])
  found
}

// Reads those of the files that are still there, whether or not a run would select them.
pub fn named(top: io.Folder, files: [Text], besides: [Source] = []) -> List<Source> {
  var found = List<Source>(), seen = Set.of(besides.map(source => source.file))
  for file in files {
    if not seen.add(file) { continue }
    language = syntax.language_of(file) else continue
    contents = read_if_present(top, file) else continue
    found.push(Source { file, language, contents })
  }

  found
}

fn unskipped_files(top: io.Folder, skip: [Text]) -> List<Text> {
  skipped = glob.parse_gitignore("{skipped_by_default}\n{skip.join("\n")}")
  var ignored = glob.GitignoreTree.new(), files = List<Text>(), folders: List<Text> = [""]
  while folders.pop() is some(folder) {
    entries = top.list(folder)
    if entries.any(entry => entry.name == ".gitignore" and entry.stat.kind is :file) {
      rules = top.read(below(folder, ".gitignore")).utf8_lossy()
      ignored.add(folder, glob.parse_gitignore(rules))
    }

    for entry in entries {
      path = below(folder, entry.name)
      is_folder = entry.stat.kind is :folder
      if skipped.ignores(path, is_folder) or ignored.ignores(path, is_folder) { continue }
      if is_folder { folders.push(path) } else if entry.stat.kind is :file { files.push(path) }
    }
  }

  files
}

fn below(folder: Str, name: Str) -> Text {
  if folder.is_empty() { name } else { "{folder}/{name}" }
}
