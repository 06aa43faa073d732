# Notes

## Open questions
- **Is an edit right beside the fault ambiguous?** We say yes. If `a >= b` has become `not a >= b`, the developer may have built on the fault, so recovery stops for help. A renamed operand or a new comment doesn't stop it.
- **Is a fault that can't be found gone?** We say no, since it may have moved to another file. Recovery stops for help unless it sees the correct code back in its place.
- **What about a copy of the fault outside its file,** in a commit, a stash, another file or an editor's buffer that's saved after recovery? The spec speaks only of edits to that file, so nothing else is searched.

## Rules that must always hold
1. No fault is planted before its undo record is durable, and the record stays until the fault is durably gone.
2. A file that nobody edited comes back byte for byte, whenever the tester was killed.
3. Recovery never discards my edit. It changes the fault's own bytes and no others.
4. If it isn't clear where the fault is, the tester leaves the file alone and stops for help.
5. A restored file is newer than the faulty one, and than anything that was built from it.
6. Comments and strings are never changed.
7. A resumed campaign loses no verdict, and reports every fault that no test caught.
