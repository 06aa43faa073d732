// Edits that recovery won't work through, and how `resolved` ends the stop.
import server/scenarios { CommandResult, read_file, run_command, write_file }
import ./helpers {
  adult, first_faulty, kill, kill_after_removal, kill_at_first_fault, modified_second, prepend,
  remove_own_folder, start_testing, stop_for_help, with_project,
}

test "a copied fault stops every command until the developer has resolved it" with scenarios {
  with_project(() => {
    kill_at_first_fault()
    own_copy = first_faulty.replace("is_adult", "is_minor")
    write_file("w/age.py", first_faulty + own_copy)
    expect run_command(each("recover w", "run w --test weak --fresh")) == CommandResult {
      exit_code: 3,
      stderr: """
        faultline: can't tell where the fault in w/age.py is now, so nothing was changed.
        w/age.py:2:16: `>=` was changed to `<` here
        w/age.py:2:16: it may be here now
        w/age.py:4:16: it may be here now
        Take the fault out by hand, and then run `faultline resolved`.

        """,
    }

    expect read_file("w/age.py") == first_faulty + own_copy
    expect run_command("resolved w").exit_code == 3

    write_file("w/age.py", adult + own_copy)
    expect run_command("recover w").exit_code == 3
    expect run_command("resolved w") == CommandResult { stderr: "age.py: taken as mended\n" }
    expect run_command("recover w") == CommandResult { stderr: "no fault is planted\n" }
    expect read_file("w/age.py") == adult + own_copy
  })
}

const fee = """
  def fee(age):
      log("fee asked")
      if age >= LIMIT:
          return full_price(age)
      return child_price(age)

  """

test "a faulty line that's kept as a comment isn't taken for the fault" with scenarios {
  with_project(() => {
    write_file("w/age.py", fee)
    process = start_testing("w --test slow", fee.replace(">=", "<"))
    edited = fee.replace("if age >= LIMIT:", "# if age < LIMIT:\n    if age < ADULT_AGE:")
    expect not stop_for_help(process, edited).contains("age.py:3:14")
  })
}

test "a line that the developer has built on is left alone" with scenarios {
  with_project(() => {
    (correct, planted, written) = each(
      ("return self.age >= LIMIT", "return self.age < LIMIT", "return not self.age < LIMIT"),
      ("ok = is_adult(age) == True", "ok = is_adult(age) != True", "ok = is_adult(age) != False"),
      ("BACKOFF = 1.5", "BACKOFF = 0.5", "BACKOFF = 0.25"),
      ("ok = age >= LIMIT", "ok = age < LIMIT", "ok = age < ADULT_AGE"),
    )

    form = "def check(self, age):\n    @\n\ndef name(self):\n    return self.first\n"
    write_file("w/age.py", form.replace("@", correct))
    process = start_testing("w --test slow", form.replace("@", planted))
    expect stop_for_help(process, form.replace("@", written)).contains("it may be here now")
  })
}

test "a copy beside the fault stops recovery, on the first line and the last too" with scenarios {
  with_project(() => {
    (first, second) = ("import os\n", "name = os.getenv(HOME)\n")
    form = each("{first}{second}@", "@{first}{second}", "{first}@{second}")
    write_file("w/age.py", form.replace("@", "ready = True\n"))
    process = start_testing("w --test slow", form.replace("@", "ready = False\n"))
    said = stop_for_help(process, form.replace("@", "ready = False\nready = False\n"))
    expect said.count("it may be here now") == 2
  })
}

test "resolved keeps the record of a fault that's still there among edits" with scenarios {
  with_project(() => {
    kill_at_first_fault(each("hanging", "clean;hanging"))
    prepend("# a comment\n")
    expect run_command("resolved w") == CommandResult {
      exit_code: 3,
      stderr: """
        faultline: w/age.py:3:16 still reads as the fault. Run `faultline recover`, or put `>=` back by hand.
        If you mean to have `<` there, write it again after `faultline resolved`.

        """,
    }

    expect run_command("recover w").exit_code == 0
    expect read_file("w/age.py") == "# a comment\n{adult}"
  })
}

test "a fault can be resolved by deleting its code or its file" with scenarios {
  with_project(() => {
    kill_at_first_fault(each("hanging", "clean;hanging"))
    if each(true, false) {
      write_file("w/age.py", "pass")
    } else {
      scenarios.remove_file("w/age.py")
    }

    expect run_command("resolved w") == CommandResult { stderr: "age.py: taken as mended\n" }
    scenarios.power_loss()
    expect run_command("resolved w") == CommandResult { stderr: "no fault is planted\n" }
  })
}

test "resolved isn't refused over a faulty line in a comment or a string" with scenarios {
  with_project(() => {
    write_file("w/age.py", fee)
    kill(start_testing("w --test slow", fee.replace(">=", "<")))
    kept = each("# if age < LIMIT:", "'''\n    if age < LIMIT:\n    '''")
    write_file("w/age.py", fee.replace("if age >= LIMIT:", "{kept}\n    if is_adult(age):"))
    expect run_command("resolved w") == CommandResult { stderr: "age.py: taken as mended\n" }
  })
}

// The fault's line has been rewritten, and the developer's new function reads as the fault did.
const with_lookalike = """
  def is_adult(age):
      return is_grown(age)

  def name(person):
      return person.first

  def is_minor(age):
      return age < 18

  """

test "--force takes the developer's word over a line of their own" with scenarios {
  with_project(() => {
    kill_at_first_fault(each("hanging", "clean;hanging"))
    write_file("w/age.py", with_lookalike)
    edited_second = modified_second("/here/w/age.py")
    expect run_command("recover w").exit_code == 3
    expect run_command("resolved w") == CommandResult {
      exit_code: 3,
      stderr: """
        faultline: w/age.py:8:16 still reads as the fault. If it is, put `>=` back by hand.
        If you mean to have `<` there, run `faultline resolved` with --force.

        """,
    }

    expect run_command("resolved w --force")
      == CommandResult { stderr: "age.py: taken as mended\n" }
    scenarios.power_loss()
    expect read_file("w/age.py") == with_lookalike
    expect modified_second("/here/w/age.py") > edited_second
    expect run_command("resolved w --force") == CommandResult { stderr: "no fault is planted\n" }
    expect run_command("list w")
      == CommandResult { stdout: "age.py:8:16: `<` to `>=`\nage.py:8:18: `18` to `19`\n" }
  })
}

test "whatever the developer has written, --force leads out unless `recover` does" with scenarios {
  with_project(() => {
    kill_at_first_fault()
    stage = each("planted", "record cleaned", "removed", "save displaced")
    match stage {
      "record cleaned" => remove_own_folder()
      "removed" => kill_after_removal()
      "save displaced" => write_file("w/.faultline/spare", "import sys\n{adult}")
      else => {}
    }

    written = each(
      first_faulty,
      "import os\n{first_faulty}",
      first_faulty + first_faulty,
      first_faulty.replace("return", "return not"),
      with_lookalike,
      adult,
      "pass",
    )

    write_file("w/age.py", written)
    forced = run_command("resolved w --force")
    expect read_file("w/age.py") == written

    is_removable = stage != "removed" and (written == first_faulty or written.starts_with("import"))
    if stage == "save displaced" and written != first_faulty {
      expect forced.exit_code == 3 and forced.stderr.contains("Merge what you need")
      expect read_file("w/.faultline/spare") == "import sys\n{adult}"
    } else if is_removable {
      expect forced.exit_code == 3 and forced.stderr.contains("Run `faultline recover`")
      expect run_command("recover w").exit_code == 0
      expect read_file("w/age.py")?.ends_with(adult) == true
    } else {
      expect forced.exit_code == 0
      expect run_command("recover w") == CommandResult { stderr: "no fault is planted\n" }
    }
  })
}
