#!/bin/sh
# Lists the faults in real folders.
set -eu

# Links and a pipe are left out.
mkdir work outside
echo 'x = 1' | tee work/a.py work/hard.py outside/b.py > /dev/null
ln work/hard.py outside/hard.py
ln -s ../outside work/linked
ln -s a.py work/alias.py
mkfifo work/pipe.py

"$PROGRAM" list work > out 2> err
echo 'a.py:1:5: `1` to `0`' | diff - out
grep -q 'skipping.*hard.py.*hard links' err

# A pattern can leave a file out, or override a built-in rule.
mkdir -p mixed/vendor mixed/tests
echo 'int f(struct q *q) { return q->n >= 0xFF; }' > mixed/a.c
echo 'fn g(v: Vec<u8>) -> bool { v.len() < 1_000 }' > mixed/b.rs
printf 'package v\nvar On = true\n' > mixed/vendor/v.go
echo made.py > mixed/.gitignore
echo 'X = 1' | tee mixed/made.py mixed/old.py mixed/tests/t.py > /dev/null

"$PROGRAM" list mixed --skip '!vendor/' --skip old.py > out
diff - out <<'END'
a.c:1:34: `>=` to `<`
a.c:1:37: `0xFF` to `0xFE`
b.rs:1:36: `<` to `>=`
b.rs:1:38: `1_000` to `1_001`
vendor/v.go:2:10: `true` to `false`
END
