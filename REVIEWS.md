# Reviews

## 2027-01-08, at 4f83601

### What I tried
All of it was with the built program, real files and real signals. These behaved as described:
- `clean` by links and other spellings, with .faultline gone or cut short, during a run, four at once, with a fault in a folder above or inside, and with XDG_STATE_HOME empty, relative or a link.
- Recovery of a file that was emptied, cut short, doubled, rewrapped or changed to CR LF. A table of half a million zeros took a second.
- File names with spaces, newlines, 255 bytes or invalid UTF-8; a read-only file with an extended attribute; `nohup`; and tests that leave a daemon.
- `list` on the Python and Go libraries, against each language's own tokenizer. None of 1.2 million faults was in a comment or a string.

I didn't try power cuts, a full disk or a second user.

### Bugs, worst first

**1. Recovery inverts the developer's own mending, where it should stop for help.**
- Input: u.py is as below. Kill the run with SIGKILL while line 3 reads `self.age < 18`. Mend the logic, as `return not self.age < 18`, and run `recover`.

      class User:
          def is_adult(self):
              return self.age >= 18

          def name(self):
              return self.first

- Right answer: exit 3, with the file left alone. NOTES.md says "If `a >= b` has become `not a >= b`, recovery stops for help", and it does stop with `age` in place of `self.age`.
- What it did: it wrote `return not self.age >= 18`, so code that was right is now wrong. It said "removed the fault, and kept the edits around it", named the token, and exited with 0. In C, `!(q->size != q->ring.cap)` became `!(q->size == q->ring.cap)` in the same way.

**2. Recovery changes a decimal that the developer has set to a new value.**
- Input: c.py is as below. Kill the run while line 3 reads `BACKOFF = 0.5`. Change that to `BACKOFF = 0.25`, and run `recover` or `clean`.

      import os
      HOST = os.getenv("HOST")
      BACKOFF = 1.5
      USER = os.getenv("USER")

- Right answer: exit 3, with 0.25 kept. SPEC.md says that recovery never discards an edit, and NOTES.md that an edit right beside the fault is ambiguous. This one replaced the faulty constant itself.
- What it did: it wrote `BACKOFF = 1.25`, which nobody chose. It said that it had kept the edits and that "`0` was changed back to `1`", and exited with 0.

**3. A run says "It has no fault in it" of a file that holds one of that run's faults.**
- Input: a.py is as below. An editor opens it while the first fault is planted, and saves it, with a new comment, during the second. This test command plays the editor: `grep -q "age <" a.py && cp a.py ../buf; if grep -q 4 a.py; then (echo "# mine"; cat ../buf) > a.py; fi`

      def fee(age):
          if age >= LIMIT:
              return full_price(age)
          log("child visitor here")
          return 5

- Right answer: remove the first fault or stop for help, since SPEC.md says that faults are always removed. At the least, don't call the file free of faults. NOTES.md says that an editor's buffer isn't searched, but this fault is back in the very file that was. It takes no race, since a file holds a fault for much of the time that its faults are being tried.
- What it did: it left `if age < LIMIT`, said "p/a.py is being edited. It has no fault in it. Run again to go on.", and exited with 2. `recover` then said "no fault is planted", and `list` took `<` for the developer's code. If the run is killed during the second fault and the save comes later, `recover` says "the fault was already gone", exits with 0, and leaves the first fault too.

**4. A `--fresh` run that's stopped early resumes with the old verdicts, and passes.**
- Input: a.py is `X = 1`, and c.sh is `grep -q 1 a.py`. `run p --test 'sh c.sh'` catches the fault. Change c.sh to `sleep 3`, run with `--fresh`, and send SIGKILL or SIGINT after a second. Resume with `run p --test 'sh c.sh'`.
- Right answer: exit 1, with the fault surviving, as it does if the `--fresh` run is left to finish. The help says that `--fresh` will "forget the saved verdicts", and rule 7 that a resumed campaign reports every fault that no test caught.
- What it did: it ran no test, printed "1 caught, 0 timed out, 0 survived, 0 not tried", and exited with 0. The only hint was the usual "resuming with 0 of 1 faults left" line, which mentions `--fresh`. `report` exited with 0 too, with no hint. The stop can come at any time in the first run of the tests, which may take minutes.

### Gaps for the owner to decide
I saw each of these. README.md or NOTES.md names all but the last two, and each could hurt a user.
- **`clean` can change a new checkout's code.** Kill a run while `Y = 3` reads `Y = 2`, and delete the folder. `clean` now refuses, since there's no folder. Make a new one at that path with `Y = 2` on purpose, and `clean` writes `Y = 3`.
- **Verdicts come back after `clean` has exited with 0,** despite rule 13. They do if XDG_STATE_HOME differed for the `clean`, or if the folder was moved, cleaned and moved back. Neither `clean` warns.
- **`clean p` is silent about a fault that a killed run left in p/s.** It exits with 0, so the tree looks ready to commit.
- **A moved folder hides an inner fault.** After that kill and `mv p q`, `run q` takes the fault for real code, with no warning.
- **Tests that break and are mended within a run give false catches.** A brief syntax error in another source turned a survivor into a catch, and the run exited with 0.
- **A stash keeps the fault.** After a kill, `git stash`, `clean` and `git stash pop`, it's back with no record. `clean` does say to check any stash.
- **An acceptance follows its five lines into another function.** One that was made in `preview` excused the same lines in `charge`, and the run exited with 0.
- **Tests that run `git clean` destroy uncommitted acceptances.** The warning comes afterward.
- **Some faults go where they shouldn't:** in the comment of `const a = {} / 2; // x/ 7`, in the text of a missed `< p>Step 2</p>`, and in a file that only a .gitignore above FOLDER ignores.
- **So do others that aren't documented:** in the text of a Qt translation file, which also ends in .ts, in prose under `#if 0`, and in the brackets of `__has_include(<sys/random.h>)`, which count as two catches.
- **`report` goes by the latest run's `--only`, and doesn't say so.** After a full run with a survivor in a.py, and then one with `--only b.py`, it prints "0 survived" and exits with 0.

## 2027-01-09, at d2c90b3

The code hasn't changed since the review above, so its four bugs are still open. This one looks elsewhere.

### What I tried
All of it was with the built program. These behaved as described:
- About 480 signals (INT, TERM, HUP and KILL), aimed at the moments when files are swapped, half with tests that remove .faultline. Every campaign resumed to the right report, and only KILL ever left a fault.
- "No space left" injected into syncs, swaps, new folders and file times. It exited with 3 whenever a fault stayed, and the next run removed it.
- `report` in a loop during `--retry`, and acceptances through a git merge conflict, edits, `unaccept` and a file name with invalid UTF-8.
- `list` on 2,700 real Java, Rust, C, C++ and JavaScript files, against other tokenizers. None of 172,000 faults was in a comment or a string.
- 2,000 generated sets of .gitignore files, against git. They agreed, once I left out patterns like `a**/b`, which git reads differently.
- A 9 MB source with 1.8 million faults, a folder with a default ACL, and FOLDER spelled `link/../p`.

I also ran `recover` on about 7,900 generated edits of real Python and Go files, with undo records written by a script. It went wrong as in bug 1, and otherwise only twice, when sorting had jumbled twin lines. Bugs 1 and 2 below were seen with real kills.

I didn't try power cuts, a disk that's really full, or a second user.

### Bugs, worst first

**1. Recovery mends a comment, leaves the fault in the code, and says that it has removed it.**
- Input: a.py is as below. Kill the run with SIGKILL while line 3 reads `if age < LIMIT:`.

      def fee(age):
          log("fee asked")
          if age >= LIMIT:
              return full_price(age)
          return child_price(age)

  Rename the limit, keeping the old line as a comment, and run `recover` or `clean`:

          # if age < LIMIT:
          if age < ADULT_AGE:

- Right answer: `if age >= ADULT_AGE:`, or exit 3. SPEC.md says that faults are always removed, and rule 1 that the record stays until the fault is gone. NOTES.md allows both "a renamed operand" and "a new comment", and without the comment it does remove the fault.
- What it did: it changed the comment to `# if age >= LIMIT:` and left `if age < ADULT_AGE:`. It said "removed the fault, and kept the edits around it", and exited with 0, so the fault now passes for the developer's code. C with `//` went the same way. So did 419 of 1,303 generated edits of this kind, with the comment above or below. The rest stopped for help.

**2. Recovery inverts a mending that changes the constant right beside the fault.**
- Input: as in bug 1, but line 3 is `if is_adult(age) == True:`. Kill the run while it reads `!= True`. Mend the logic, as `!= False`, and run `recover`.
- Right answer: exit 3, with the file left alone. NOTES.md says "An edit right beside the fault is ambiguous". It excepts a renamed operand, but `True` to `False` is a new value, and no rename.
- What it did: it wrote `if is_adult(age) == False:`, so code that was right is now wrong, and exited with 0. `n % K == 0`, faulted to `!= 0` and mended to `!= 1`, became `== 1` in the same way. The harm is that of the earlier review's bug 1, but here the edit is to the very next token.

**3. In a source that's in Shift JIS or UTF-16, faults are planted in strings and comments.**
- Input: a.py is as below, saved in Shift JIS, which Python runs. Run with `--test 'python3 a.py'`.

      # coding: shift_jis
      print("一覧表", "page 2")

- Right answer: no fault, by rule 6, or a warning that the file is left out. No document limits a source's encoding.
- What it did: it planted a fault in the string, so the program printed "page 3". It reported "`2` to `3` survived", and exited with 1. In a UTF-16 A.java that `javac -encoding UTF-16` builds, it reported four survivors in `// Copyright 2024`, and never tried the file's `a >= b`.

**4. If FOLDER is replaced during a run, faults are planted in the old folder and tested in the new, and those verdicts are kept.**
- Input: r1/a.py and r2/a.py each hold the lines `X = 1`, `Y = 1` and `Z = 1`, and cur is a link to r1. Start `run cur --test '! grep -q 0 a.py'`. After the first verdict, do `ln -sfn r2 cur`. When the run has ended, resume with `run r1` and the same tests.
- Right answer: 3 caught, as `--fresh` gives. The first run should either keep to r1, or stop before it gives a verdict from tests that never saw the fault.
- What it did: it saved the other two faults as survivors, and only then stopped, with "can't start sh: no such file or folder". The resumed run tried no fault again, printed "1 caught, 0 timed out, 2 survived", and exited with 1. `mv p p.old; mv clone p` during a run saved the same false survivors. No source was harmed.

### Gaps for the owner to decide
I saw each of these. README.md or NOTES.md names the rule behind the first six, but not always the harm.
- **A hard link hides a known survivor.** After a run with a survivor and a backup by `cp -al`, `report` prints "0 survived, 0 not tried" and exits with 0, despite rule 12. It only warns that it's skipping the file. And a link that the tests make during a run is parted from its source with no warning, so tests that read the link gave a false survivor.
- **Tests that run a formatter can stop the campaign every time.** With `gofmt -w .` in the command, `true` to `false` realigned the next line's comment. Three runs in a row said "is being edited… Run again to go on", none gave a verdict, and the extra space stayed in the file.
- **A fault that can't be built counts as caught.** Rust's `i as usize >= n` becomes `i as usize < n`, which is a syntax error. So a comparison that no test reached was "caught", with exit 0.
- **`a>b` in a .js file is never tried,** and the run exits with 0. NOTES.md asks for spaces only in "languages with `<T>` generics", which a reader wouldn't take to include JavaScript.
- **A time-out stands after the limit is raised.** A fault that only slowed the tests timed out under `--timeout 1s`. `--timeout 1m --retry` didn't try it again, and exited with 0.
- **Recovery inverts a mending that swaps the branches.** In bug 1's file, leave `age < LIMIT` and swap the two `return` lines' calls, which makes it right. `recover` puts `>=` back, and exits with 0.
- **Tests that set the terminal's modes hang the run, with no message.** `stty sane </dev/tty` was stopped by the system, and still was after 40 seconds. Without `--timeout`, the first run of the tests has no limit.
- **Tests that are too slow for `--timeout` with no fault planted are said not to pass.** The message points to a log that doesn't mention the limit.
- **More files get faults than a user would expect:** CalcTest.java and calc_unittest.cc, though README.md leaves out "those named like tests", and a binary file that ends in .ts, as video does.
