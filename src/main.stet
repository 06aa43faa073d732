// The command line, and what each way of ending prints and exits with.
import cli
import io
import ./faults
import ./lines { Lines }
import ./sources { Selection }

// Plants small faults in the source files of FOLDER, to see whether the tests catch them.
type Faultline =
  | list(folder: cli.File, ListOptions)  // print the faults that a run would try

data ListOptions {
  only: List<Text>,  // only the files that match, as in .gitignore
  skip: List<Text>,  // leave out the files that match
}

Faultline is cli.Cli
ListOptions is cli.Cli { only as "--only PATTERN", skip as "--skip PATTERN" }

const exit_failed = 2

fn list(folder: Path, options: ListOptions) -> u8 {
  top = io.Folder.open_to_read(folder)
  for source in sources.find(top, Selection { only: options.only, skip: options.skip }) {
    source_lines = Lines.of(source.contents)
    for fault in faults.candidates(source.contents, source.language) {
      Console.print(source_lines.describe(source.file, fault))
    }
  }

  0
}

fn execute(command: Faultline) -> u8 {
  match command {
    :list(folder, options) => list(folder.path(), options)
  }
}

fn main() -> u8 {
  command = cli.read<Faultline>("faultline") catch e { return cli.report(e) }
  execute(command) catch e { io.report(exit_failed, "faultline: {e}") }
}
