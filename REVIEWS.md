# Reviews

## 2027-01-08, at 4f83601

### What I tried
All of it was with the built program, real files and real signals. These behaved as described:
- `clean` by links and other spellings, with .faultline gone or cut short, during a run, four at once, with a fault in a folder above or inside, and with XDG_STATE_HOME empty, relative or a link.
- Recovery of a file that was emptied, cut short, doubled, rewrapped or changed to CR LF. A table of half a million zeros took a second.
- File names with spaces, newlines, 255 bytes or invalid UTF-8; a read-only file with an extended attribute; `nohup`; and tests that leave a daemon.
- `list` on the Python and Go libraries, against each language's own tokenizer. None of 1.2 million faults was in a comment or a string.

I didn't try power cuts, a full disk or a second user.

### Bugs, worst first

**1. Recovery inverts the developer's own mending, where it should stop for help.**
- Input: u.py is as below. Kill the run with SIGKILL while line 3 reads `self.age < 18`. Mend the logic, as `return not self.age < 18`, and run `recover`.

      class User:
          def is_adult(self):
              return self.age >= 18

          def name(self):
              return self.first

- Right answer: exit 3, with the file left alone. NOTES.md says "If `a >= b` has become `not a >= b`, recovery stops for help", and it does stop with `age` in place of `self.age`.
- What it did: it wrote `return not self.age >= 18`, so code that was right is now wrong. It said "removed the fault, and kept the edits around it", named the token, and exited with 0. In C, `!(q->size != q->ring.cap)` became `!(q->size == q->ring.cap)` in the same way.

**2. Recovery changes a decimal that the developer has set to a new value.**
- Input: c.py is as below. Kill the run while line 3 reads `BACKOFF = 0.5`. Change that to `BACKOFF = 0.25`, and run `recover` or `clean`.

      import os
      HOST = os.getenv("HOST")
      BACKOFF = 1.5
      USER = os.getenv("USER")

- Right answer: exit 3, with 0.25 kept. SPEC.md says that recovery never discards an edit, and NOTES.md that an edit right beside the fault is ambiguous. This one replaced the faulty constant itself.
- What it did: it wrote `BACKOFF = 1.25`, which nobody chose. It said that it had kept the edits and that "`0` was changed back to `1`", and exited with 0.

**3. A run says "It has no fault in it" of a file that holds one of that run's faults.**
- Input: a.py is as below. An editor opens it while the first fault is planted, and saves it, with a new comment, during the second. This test command plays the editor: `grep -q "age <" a.py && cp a.py ../buf; if grep -q 4 a.py; then (echo "# mine"; cat ../buf) > a.py; fi`

      def fee(age):
          if age >= LIMIT:
              return full_price(age)
          log("child visitor here")
          return 5

- Right answer: remove the first fault or stop for help, since SPEC.md says that faults are always removed. At the least, don't call the file free of faults. NOTES.md says that an editor's buffer isn't searched, but this fault is back in the very file that was. It takes no race, since a file holds a fault for much of the time that its faults are being tried.
- What it did: it left `if age < LIMIT`, said "p/a.py is being edited. It has no fault in it. Run again to go on.", and exited with 2. `recover` then said "no fault is planted", and `list` took `<` for the developer's code. If the run is killed during the second fault and the save comes later, `recover` says "the fault was already gone", exits with 0, and leaves the first fault too.

**4. A `--fresh` run that's stopped early resumes with the old verdicts, and passes.**
- Input: a.py is `X = 1`, and c.sh is `grep -q 1 a.py`. `run p --test 'sh c.sh'` catches the fault. Change c.sh to `sleep 3`, run with `--fresh`, and send SIGKILL or SIGINT after a second. Resume with `run p --test 'sh c.sh'`.
- Right answer: exit 1, with the fault surviving, as it does if the `--fresh` run is left to finish. The help says that `--fresh` will "forget the saved verdicts", and rule 7 that a resumed campaign reports every fault that no test caught.
- What it did: it ran no test, printed "1 caught, 0 timed out, 0 survived, 0 not tried", and exited with 0. The only hint was the usual "resuming with 0 of 1 faults left" line, which mentions `--fresh`. `report` exited with 0 too, with no hint. The stop can come at any time in the first run of the tests, which may take minutes.

### Gaps for the owner to decide
I saw each of these. README.md or NOTES.md names all but the last two, and each could hurt a user.
- **`clean` can change a new checkout's code.** Kill a run while `Y = 3` reads `Y = 2`, and delete the folder. `clean` now refuses, since there's no folder. Make a new one at that path with `Y = 2` on purpose, and `clean` writes `Y = 3`.
- **Verdicts come back after `clean` has exited with 0,** despite rule 13. They do if XDG_STATE_HOME differed for the `clean`, or if the folder was moved, cleaned and moved back. Neither `clean` warns.
- **`clean p` is silent about a fault that a killed run left in p/s.** It exits with 0, so the tree looks ready to commit.
- **A moved folder hides an inner fault.** After that kill and `mv p q`, `run q` takes the fault for real code, with no warning.
- **Tests that break and are mended within a run give false catches.** A brief syntax error in another source turned a survivor into a catch, and the run exited with 0.
- **A stash keeps the fault.** After a kill, `git stash`, `clean` and `git stash pop`, it's back with no record. `clean` does say to check any stash.
- **An acceptance follows its five lines into another function.** One that was made in `preview` excused the same lines in `charge`, and the run exited with 0.
- **Tests that run `git clean` destroy uncommitted acceptances.** The warning comes afterward.
- **Some faults go where they shouldn't:** in the comment of `const a = {} / 2; // x/ 7`, in the text of a missed `< p>Step 2</p>`, and in a file that only a .gitignore above FOLDER ignores.
- **So do others that aren't documented:** in the text of a Qt translation file, which also ends in .ts, in prose under `#if 0`, and in the brackets of `__has_include(<sys/random.h>)`, which count as two catches.
- **`report` goes by the latest run's `--only`, and doesn't say so.** After a full run with a survivor in a.py, and then one with `--only b.py`, it prints "0 survived" and exits with 0.
