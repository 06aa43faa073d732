// Which files and faults `list` and a run choose, and which are left out.
import server/scenarios { CommandResult, run_command, start_command, write_file }
import ./helpers { wait_for_step, weak_report, with_project }

fn listed_files(options: Str) -> Text {
  var files = run_command("list w {options}").stdout.lines().map(line => Text(line.cut(':').0))
  files.dedup()
  files.join(" ")
}

test "list prints each fault with its place" with scenarios {
  with_project(() => {
    expect run_command("list w")
      == CommandResult { stdout: "age.py:2:16: `>=` to `<`\nage.py:2:19: `18` to `19`\n" }
    expect run_command("list x")
      == CommandResult { exit_code: 2, stderr: "faultline: \"x\": no such file or folder\n" }
  })
}

test "tests and ignored files are left out, and patterns choose among the rest" with scenarios {
  with_project(() => {
    for file in ["lib/a.c", "lib/made.c", "made.c", "tests/b.c", "a_test.go", ".git/a.c", "a.txt"] {
      write_file("w/{file}", "1")
    }

    write_file("w/lib/.gitignore", "made.c\n")
    expect listed_files("") == "age.py lib/a.c made.c"
    expect listed_files("--only lib") == "lib/a.c"
    expect listed_files("--only '*.c' --skip lib") == "made.c"
    expect listed_files("--skip '!tests/' --skip '*.py'") == "lib/a.c made.c tests/b.c"
  })
}

const hint = """
  export function Hint(\{ count }) \{
    if (count === 0) return null;
    return <p>It's \{format(count, 'up to 10 items')}</p>;
  }
  """

fn jsx_warning(file: Str) -> Text { "skipping {file}: it holds JSX" }

test "a JavaScript file that holds JSX is left out whole, with one warning" with scenarios {
  with_project(() => {
    file = each("App.js", "App.mjs", "App.cjs")
    write_file("w/{file}", hint)
    write_file("w/plain.js", "// return <p>hi</p>\nconst few = n => n < m && /<br>/.test('<b>');")
    write_file("w/cast.ts", "const n = <number>a + 1;")
    expect listed_files("") == "age.py cast.ts plain.js"
    expect run_command("list w").stderr == "{jsx_warning(file)}\n"

    result = run_command("run w --test weak --skip plain.js --skip cast.ts")
    expect result.stdout == weak_report and result.stderr.count(jsx_warning(file)) == 1
    expect run_command("list w --skip {file}").stderr.is_empty()
  })
}

// In Shift JIS, the second byte of 表 is a backslash.
fn in_shift_jis() -> List<u8> {
  table_of: [u8] = [0x88, 0xea, 0x97, 0x97, 0x95, 0x5c]
  concat([`print("`, table_of, `", "page 2")`])
}

fn in_utf_16(ascii: Str) -> List<u8> { ascii.bytes.flat_map(byte => [byte, 0]) }

test "a source that isn't UTF-8 text is left out, with one warning" with scenarios {
  with_project(() => {
    (file, contents) = each(
      ("jis.py", in_shift_jis()),
      ("Wide.java", in_utf_16("// Copyright 2024\nclass Wide \{ }\n")),
      ("latin.py", concat(["x = 1  # caf", [0xe9]])),
    )

    write_file("w/{file}", contents)
    write_file("w/utf8.py", "\u{feff}print(\"一覧表\", \"page 2\")\nX = 1\n")
    warning = "skipping {file}: it has a zero byte, or isn't valid UTF-8\n"
    expect run_command("list w --skip age.py")
      == CommandResult { stdout: "utf8.py:2:5: `1` to `0`\n", stderr: warning }

    result = run_command("run w --test weak --skip utf8.py")
    expect result.stdout == weak_report and result.stderr.count(warning) == 1
    expect run_command("list w --skip {file}").stderr.is_empty()
  })
}

test "a file that comes to be left out during a run keeps its survivors" with scenarios {
  with_project(() => {
    process = start_command("run w --test slow-fragile")
    wait_for_step(process, "[2/2]")
    write_file("w/.gitignore", "age.py\n")
    expect process.wait_for_exit(1m) == 1 and process.stdout() == weak_report
  })
}
