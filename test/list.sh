#!/bin/sh
# Lists the faults in a real folder, which has links and a pipe in it.
set -eu

mkdir work outside
echo 'x = 1' | tee work/a.py work/hard.py outside/b.py > /dev/null
ln work/hard.py outside/hard.py
ln -s ../outside work/linked
ln -s a.py work/alias.py
mkfifo work/pipe.py

"$PROGRAM" list work > out 2> err
echo 'a.py:1:5: `1` to `0`' | diff - out
grep -q 'skipping.*hard.py.*hard links' err
