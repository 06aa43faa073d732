# Notes

## Open questions
None.

## Rules that must always hold
1. No fault is planted before its undo record is durable, and the record stays until the fault is durably gone.
2. A file that nobody edited comes back byte for byte, whenever the tester was killed.
3. Recovery never discards my edit. It changes the fault's own bytes and no others.
4. If it isn't clear where the fault is, the tester leaves the file alone and stops for help.
5. A restored file is newer than the faulty one, and than anything that was built from it.
6. No fault is planted in a comment or a string.
7. A resumed campaign loses no verdict of a file whose contents are the same, and reports every fault that no test caught.
8. No run takes another run's fault for my code, even if one's folder is inside the other's.
9. A run exits with 0 only if each fault was tried in its file as that now stands, and the tests failed or ran past a limit that I set, or else it survived and my acceptance of it holds.
10. `resolved` never changes what I wrote.
11. An acceptance excuses only the one fault that I accepted, and only while its passage is unchanged.
12. Every fault that no test caught is still reported, as survived or as accepted.
13. Once `clean` has exited with 0, no verdict that the folder had before ever comes back.
14. `clean` leaves my acceptances, and every other folder's verdicts, as they were.
15. Neither recovery nor `resolved` takes text in a comment or a string for the fault.
16. Recovery changes only code, on a line that reads as the planted one, spacing and comments aside.
17. If an earlier fault's line has replaced the correct one in the file being tried, a run or a recovery that finds the file edited names it and stops for help.
18. No verdict from before a `--fresh` run counts once that run has started the tests. One that's refused before that forgets nothing.
19. `clean` first removes any planted fault, or else stops with 3 and keeps the record and the verdicts.
20. My state folder is the one that XDG_STATE_HOME or HOME names now.

## Other rules
- A comparison becomes its negation, `true` and `false` trade places, and a number's whole part or exponent has its lowest bit flipped.
- In languages with `<T>` generics, and in .h files, a bare `<` or `>` counts only with a space on each side.
- Code that's interpolated into a string counts as string. A JavaScript regular expression counts as one too. JSX isn't understood, so .jsx and .tsx files are left out, and so is any .js, .mjs or .cjs file that holds a tag or a fragment. A tag in a template's `${…}` does count, since it's real JSX and could hide the template's end.
- Ignore rules from outside FOLDER don't apply, and .git/info/exclude isn't read. So a run in a subfolder of a repository can plant faults in generated files that git ignores.
- A source that comes to have a zero byte or invalid UTF-8 during a run is still in that run's report, with its faults not tried. Later commands leave it out.
- Symbolic links aren't followed, and a file with several hard links is skipped with a warning.
- A restored file keeps its mode and group, but is a new inode. A colleague's file becomes yours, unless you're root.
- The disk has to swap two files atomically, which NFS can't, and the sources have to be on the same mount as the folder. Otherwise nothing is planted.
- Nothing is planted unless the copies of the record and the verdicts can be saved outside the folder. A copy is only read when its original is missing, and only by the same user for the same real path. If a stopped run's folder is moved, cloned afresh or recovered by someone else, its copies stay, and a later run at that path goes by them. `clean` removes only those for the path that FOLDER has now.
- A new clone at the same path is the same folder. It gets the stopped run's verdicts and undo record, so if someone has since made the fault's very change on purpose, recovery takes it out.
- Each version of a file is dated the next whole second, which is then waited for. So a fault takes up to about two seconds beyond its tests. If that second comes before the fault is out, the restored file is dated again.
- The tests have to pass with no fault planted, before the first fault and after the last. If they fail afterward, that run's catches are forgotten, and those that `--retry` made are survivors again. If it's stopped first, its catches are unconfirmed, and the next run's first try with no fault keeps them or forgets them. Only the output of those runs is kept, in .faultline/tests.log.
- Any failure of the test command is a catch, including a build error. Tests that run past `--timeout` or are killed get one more try, and count as noticing the fault if it happens again.
- Without `--timeout`, the limit is a guess: ten times as long as the first run with no fault took, and at least 30 seconds. A fault that runs past it gets no second try in that run, and no verdict. Standard error names it and says to add `--timeout`, the run goes on, and the next run tries it again.
- Whatever the test command leaves running is killed when it ends.
- If a file is edited before its faults are done, the edit is kept, the fault is removed and the run stops with 2, unless it has to stop for help. Running it again tries that file afresh.
- A run reads the sources again for its report. The faults of a file that was edited after they were done, or was added during the run, count as not tried, so the exit code is 1. So do those of a source that the tests generate, unless it's ignored or skipped, since it can't be told from a file that I added.
- A verdict holds only for the contents that its file had when it was tried. So after any edit, that file's faults count as not tried, unless the edit is undone byte for byte. Other files keep their verdicts. A different test command needs `--fresh`, and `--retry` won't do.
- A `--fresh` run forgets every file's verdicts, whatever its `--only` and `--skip`, just before it starts the tests. So a signal or an error in that moment can leave them forgotten, though no test ran.
- A stopped run's catches count if the tests pass when it resumes. Tests that broke before the stop and were mended after it look the same, so the resumed run says that it's counting them, and to add `--fresh` if the tests were broken. Tests that break and are mended within one run, or are flaky, get false catches with no warning.
- Any change to the code on the fault's line stops recovery for help, even a rename, a change inside a string, or breaking the line in two. A new comment at its end doesn't, though one that's within three tokens of the fault and has code after it can.
- A fault that can't be found isn't gone. Recovery stops for help unless it sees the correct code back in its place. A line that's in a comment or a string counts as deleted, whether it's faulty or correct.
- A file's earlier faults are those that come before the latest one, and any others that an earlier run had reached in the same contents, going by the saved verdicts. They're only named, and never removed. If the latest fault is there too, it's removed first.
- The stop for an earlier fault keeps the undo record, so other commands treat it as they do a planted fault. An edit to one side of the faulty token, such as a rename, doesn't end it. Deleting or rewriting the line does. `resolved` is refused meanwhile, unless it has `--force`.
- A run looks at the files that it had finished once, as it ends, even by an error or Ctrl-C. What it names there doesn't change its exit code.
- Nothing outside the fault's file is searched, such as a commit, a stash, another file or an editor's buffer.
- A line that reads as the faulty one has to be where the lines around the fault say that it was, and in the same block, going by indentation. So recovery stops for help if that line alone has been moved, or if the four lines on each side have all changed or have twins.
- Recovery also stops for help if a line of three words or more that reads as the faulty one has been added or deleted elsewhere in the file. So it does for a shorter one that's added right beside the fault, or in the same block with only new lines between them.
- Whenever a fault is removed among edits, by `recover` or during a run, a second line gives the line, the column and both tokens. The place is as it was when the fault was removed.
- `resolved` is refused while recovery could remove the fault, even with `--force`. Without `--force`, it's also refused while an extra line reads as the faulty one and the correct line hasn't come back, or if the fault has come back after its removal. Otherwise it takes your word, as after a rename on the fault's line, and dates the file as recovery would.
- If a killed run had just displaced a save of yours, `resolved` exits with 3 and says to run `recover`, which puts that save back.
- Only one command at a time changes a folder. Another waits two seconds, and then exits with 2.
- A run also exits with 2 while there's one in a folder above it or inside it. If such a run may have left a fault, `run`, `recover` and `resolved` name its folder and exit with 3, and `list` and `report` warn. This goes by a marker among the copies, so it misses another user's run, and a folder that has been moved since.
- `--retry` takes survivors and untried faults together, in the order that `list` has them. A survivor stays one until it has a new verdict.
- `accept` takes any survivor whose verdict is saved, even if the latest run's `--only` or `--skip` left its file out. It refuses a place that two survivors share, as they can if their files' names differ only in characters that can't be printed.
- Accepting again also takes the passage afresh. A lapsed acceptance stays in the file until `unaccept --lapsed`, even if its fault is accepted anew. If two hold for one fault, as after a merge, the later one in the file gives the reason, and `accept` and `unaccept` replace or drop both.
- `unaccept` needs no campaign, and takes either places or `--lapsed`. A place is where the fault is now, so a lapsed acceptance has none.
- An acceptance has also lapsed if its spot no longer has that fault, as when a comment has been opened above its passage.
- `accept` and `unaccept` treat a run in a folder above or inside theirs as they do their own folder's: 2 while it lasts, and 3 if it may have left a fault.
- `report` calls no acceptance lapsed while a fault that it can't place might be the cause. That goes for the file of a fault that recovery can't find, and for every file while a folder above or inside has a run or may have a fault.
- Only FOLDER's own faultline-accepted.txt counts, and not one in a folder above it or inside it.
- An unreadable faultline-accepted.txt stops a run before its tests. If it becomes so during the run, the verdicts are saved, and the run exits with 2 in place of its report.
- A reason is printed with U+FFFD for each control character other than a tab.
- A run doesn't put back acceptances that the tests removed or reset, as `git clean` does before they're committed. Its report goes by the file as it stands at the end, and it warns if the file has gone.
- A change of line endings in a passage makes its acceptance lapse. So a clone that git converts to CR LF can't use acceptances that were made with LF.
- A run or a fault in a folder above or inside doesn't stop `clean`, which leaves that fault and its record alone.
- `clean` also removes a copy that a killed run had only begun to save. It leaves the state folder itself, which every folder shares.
- Copies in another state folder outlast `clean` and `--fresh`, and come back if you return to it while their originals are missing.
- Damaged verdicts don't stop `clean`. An undo record that it can't read stops it with 3, and so does a .faultline that's a link or a file.
