// These tests run the real main on a simulated machine.
import server/scenarios { CommandResult, run_command, write_file }

const adult = "def is_adult(age):\n    return age >= 18\n"

fn with_project(scene: fn()) {
  scenarios.run(main, autostart: false, files: [("w/age.py", adult)], scene)
}

fn listed_files(options: Str) -> Text {
  var files = run_command("list w {options}").stdout.lines().map(line => Text(line.cut(':').0))
  files.dedup()
  files.join(" ")
}

test "list prints each fault with its place" with scenarios {
  with_project(() => {
    expect run_command("list w")
      == CommandResult { stdout: "age.py:2:16: `>=` to `<`\nage.py:2:19: `18` to `19`\n" }
    expect run_command("list x")
      == CommandResult { exit_code: 2, stderr: "faultline: \"x\": no such file or folder\n" }
  })
}

test "tests and ignored files are left out, and patterns choose among the rest" with scenarios {
  with_project(() => {
    for file in ["lib/a.c", "lib/made.c", "made.c", "tests/b.c", "a_test.go", ".git/a.c", "a.txt"] {
      write_file("w/{file}", "1")
    }

    write_file("w/lib/.gitignore", "made.c\n")
    expect listed_files("") == "age.py lib/a.c made.c"
    expect listed_files("--only lib") == "lib/a.c"
    expect listed_files("--only '*.c' --skip lib") == "made.c"
    expect listed_files("--skip '!tests/' --skip '*.py'") == "lib/a.c made.c tests/b.c"
  })
}
