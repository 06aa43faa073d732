// Runs in folders that are above or inside one another.
import io
import server/scenarios { CommandResult, read_file, run_command, start_command, write_file }
import ./helpers { adult, kill, start_testing, weak_report, with_project }

test "a run in a subfolder doesn't take a killed run's fault for the original" with scenarios {
  with_project(() => {
    write_file("w/lib/age.py", adult)
    kill(start_testing("w --only lib --test slow", file: "w/lib/age.py"))

    expect run_command(each("recover w/lib", "run w/lib --test slow")) == CommandResult {
      exit_code: 3,
      stderr: "faultline: a run in /here/w may have a fault planted. Run `faultline recover` on that folder.\n",
    }

    expect run_command("recover w").exit_code == 0
    expect run_command("run w/lib --test slow").stdout.starts_with("age.py:2:16: `>=` to `<`")
  })
}

// Each has the file that a run there changes first, given `--skip /age.py`.
const nested_folders: [(Str, Str)] = [
  ("w", "w/lib/core/src/age.py"),
  ("w/lib", "w/lib/core/src/age.py"),
  ("w/lib/core", "w/lib/core/src/age.py"),
  ("w/lib2", "w/lib2/src/age.py"),
]

test "no command takes another folder's fault for the developer's code" with scenarios {
  set_time_limit(120s)
  with_project(() => {
    for (_, file) in nested_folders { write_file(file, adult) }
    (first, first_file) = each(nested_folders)
    (second, second_file) = each(nested_folders)
    process = start_testing("{first} --skip /age.py --test slow", file: first_file)
    is_killed = each(true, false)
    if is_killed { kill(process) }

    // Folders that are apart don't get in each other's way.
    are_apart = not "{first}/".starts_with("{second}/") and not "{second}/".starts_with("{first}/")
    is_free = are_apart or (first == second and is_killed)
    match each("run", "recover", "resolved", "list") {
      "run" => {
        result = run_command("run {second} --skip /age.py --test slow")
        expect result.exit_code == if is_free { 1 } else if is_killed { 3 } else { 2 }
        expect result.stdout.contains("`>=` to `<` survived") == is_free
      }
      "recover" => {
        expect (run_command("recover {second}").exit_code == 0) == is_free
        if is_free { expect read_file(second_file) == adult }
      }
      "resolved" => expect (run_command("resolved {second}").exit_code == 0) == are_apart
      else => expect run_command("list {second}").stderr.is_empty() == are_apart
    }

    _ = process.wait_for_exit(5m)
    expect run_command("recover {first}").exit_code == 0
    expect run_command("recover {second}").exit_code == 0
    for (_, file) in nested_folders { expect read_file(file) == adult }
  })
}

test "a run keeps out one in a subfolder, even while it has no fault planted" with scenarios {
  with_project(() => {
    write_file("w/lib/age.py", adult)
    (first, second) = each(("w", "w/lib"), ("w/lib", "w"))
    process = start_command("run {first} --test slow")
    scenarios.wait(each(0s, 2s))
    other = start_command("run {second} --test slow")
    exit_codes = [process.wait_for_exit(5m), other.wait_for_exit(5m)]
    expect exit_codes.has(2)
    expect read_file("w/lib/age.py") == adult
  })
}

test "a killed run's folder holds nothing up once it has been deleted" with scenarios {
  with_project(() => {
    write_file("w/lib/age.py", adult)
    kill(start_testing("w/lib --test slow", file: "w/lib/age.py"))
    scenarios.main_host().run_function(() => io.remove_tree("/here/w/lib"))
    expect run_command("run w --test weak").stdout == weak_report
  })
}
