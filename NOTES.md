# Notes

## Open questions
None.

## Rules that must always hold
1. No fault is planted before its undo record is durable, and the record stays until the fault is durably gone.
2. A file that nobody edited comes back byte for byte, whenever the tester was killed.
3. Neither recovery nor `resolved` discards my edit, or takes text in a comment or a string for the fault. Recovery changes only the fault's own bytes, in code, on a line that reads as the planted one, spacing and comments aside. `resolved` never changes what I wrote.
4. If it isn't clear where the fault is, the tester leaves the file alone and stops for help.
5. If an earlier fault's line has replaced the correct one in the file being tried, a run or a recovery that finds the file edited names it and stops for help.
6. A restored file is newer than the faulty one, and than anything that was built from it.
7. No fault is planted in a comment or a string.
8. Every fault that no test caught is reported, as survived or as accepted, and a resumed campaign loses no verdict of a file whose contents are the same.
9. No run takes another run's fault for my code, even if one's folder is inside the other's.
10. A run exits with 0 only if each fault was tried in its file as that now stands, and the tests failed or ran past a limit that I set, or else it survived and my acceptance of it holds.
11. An acceptance excuses only the one fault that I accepted, and only while its passage is unchanged.
12. No verdict from before a `--fresh` run counts once that run has started the tests. One that's refused before that forgets nothing.
13. `clean` first removes any planted fault, or else stops with 3 and keeps the record and the verdicts. Once it has exited with 0, no verdict that the folder had before ever comes back. It leaves my acceptances, and every other folder's verdicts, as they were.
14. My state folder is the one that XDG_STATE_HOME or HOME names now.

## Other rules
### Faults and files
- A comparison becomes its negation, `true` and `false` trade places, and a number's whole part or exponent has its lowest bit flipped. Except in Go, Python and .c files, a bare `<` or `>` needs a space on each side.
- Interpolated code and JavaScript's regular expressions count as strings.
- .jsx and .tsx files are left out. A JSX tag or fragment doesn't count in a string, a comment or a regular expression, but does in a template's `${…}`. A comparison only passes for a tag right after `}` or a variable named `await` or `yield`, or at the start of a line with `</` or `/>` later in the file.
- A restored file keeps its mode and group, but is a new inode. A colleague's file becomes yours, unless you're root.
- Each version of a file is dated the next whole second, which is then waited for. So a fault takes up to about two seconds beyond its tests.

### Runs
- Nothing is planted unless the copies can be saved outside the folder. A copy is only read when its original is missing, and only by the same user.
- Only one command at a time changes a folder. Another waits two seconds, and then exits with 2.
- `run`, `accept` and `unaccept` exit with 2 during a run in a folder above or inside. While such a run may have left a fault, they, `recover` and `resolved` name its folder and exit with 3, and `list` and `report` warn. Another user's run isn't seen.
- Tests that are killed or run past `--timeout` get one more try, and count as noticing the fault if it happens again. A fault that runs past the guess is named, and waits for the next run.
- Whatever the test command leaves running is killed when it ends. Only its output with no fault planted is kept, in .faultline/tests.log.
- If the tests fail after the last fault, that run's catches are forgotten. A stopped run's catches are kept or forgotten by the next run's first try with no fault. If that keeps them it says so, since tests that were broken then and mended since look the same.
- If a file is edited before its faults are done, the fault is removed and the run stops with 2, unless it has to stop for help.
- In a run's report, the faults of a file that was added meanwhile, or edited after they were done, count as not tried. That goes for a source that the tests generate too. A source that comes to be left out during a run is still in that run's report.
- `--fresh` forgets every file's verdicts, whatever its `--only` and `--skip`. A signal or an error just before its tests can leave them forgotten, though no test ran.
- `--retry` takes survivors and untried faults together, in the order that `list` has them. A survivor stays one until it has a new verdict.

### Recovery
- Recovery works on any bytes, even in a file that a run would leave out.
- A fault that can't be found isn't gone. Recovery stops for help unless it sees the correct code back in its place, and not in a comment or a string.
- A change inside a string on the fault's line stops recovery, as does breaking the line in two. So can a new comment that's within three tokens of the fault and has code after it.
- Recovery stops if the faulty line alone has moved or changed blocks, going by indentation, or if the four lines on each side have all changed or have twins.
- It stops if a twin of the faulty line, of three words or more, has been added or deleted anywhere in the file. A shorter twin stops it if it's added in the same block with only new lines between them.
- A file's earlier faults are those before the latest one, and any others that an earlier run reached in the same contents, going by the saved verdicts. They're never removed, but the latest fault is removed before they're named. Naming one in a finished file doesn't change the exit code, and is done even after an error or Ctrl-C.
- During a stop for an earlier fault, other commands act as if a fault were planted. An edit to one side of the faulty token, such as a rename, doesn't end the stop. Deleting or rewriting the line does.
- Without `--force`, `resolved` is refused while an extra line reads as the faulty one and the correct line hasn't come back, or if the fault has come back after its removal. When it takes your word, it dates the file as recovery would.
- If a killed run had just displaced a save of yours, `resolved` exits with 3 and says to run `recover`, which puts that save back.

### Acceptances
- Only FOLDER's own faultline-accepted.txt counts, and not one in a folder above or inside.
- `accept` and `unaccept` exit with 3 until a stopped run's fault has been recovered.
- `accept` takes any survivor whose verdict is saved, even if the latest run left its file out. It refuses a place that two survivors share, as they can if their files' names differ only in characters that can't be printed.
- Accepting again takes the passage afresh, but leaves any lapsed acceptance of that fault in the file. If two hold for one fault, the later one gives the reason, and `accept` and `unaccept` replace or drop both.
- `unaccept` needs no campaign. Its places are where the faults are now, so a lapsed acceptance has none.
- An acceptance has also lapsed if its spot no longer has that fault, as when a comment has been opened above its passage.
- `report` calls no acceptance lapsed while a fault that it can't place might be the cause. That goes for the file of a fault that recovery can't find, and for every file while a folder above or inside has a run or may have a fault.
- A run reads the acceptances before its tests, and again for its report. It warns if the file has gone by then. If it can't be understood by then, the verdicts are saved, and the run exits with 2 in place of its report.
- A report lists accepted faults before survivors. A reason is printed with U+FFFD for each control character other than a tab.

### Cleaning
- `clean` exits with 0 if there's nothing to remove, and with 2 if neither XDG_STATE_HOME nor HOME is set. An undo record that it can't read stops it with 3, as does a .faultline that's a link or a file. Damaged verdicts don't stop it, and nor does a run or a fault in a folder above or inside.
- `clean` also removes a copy that a killed run had only begun to save. It leaves the state folder itself, which every folder shares.
