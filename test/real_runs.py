#!/usr/bin/env python3
"""Tries the built program, $PROGRAM, with real builds, processes and signals."""
import fcntl
import signal
import subprocess
import time
import unittest

from harness import ProgramTest

CORRECT = "def is_adult(age):\n    return age >= 18\n"
FAULTY = CORRECT.replace(">=", "<")

# Python keeps its bytecode while a source has the same size, and a time in the same second.
CACHING_TESTS = (
    "env -u PYTHONDONTWRITEBYTECODE python3 -c 'import age; assert age.is_adult(18)'"
)

# The first time that these see the fault, they hang, with a child that has left their group.
HANGING_TESTS = """
    grep -q '>=' age.py && exit 0
    [ -e hanging ] && exit 1
    setsid flock stray sh -c 'touch hanging; sleep 40' &
    sleep 40
"""


class RealRuns(ProgramTest):
    def setUp(self):
        super().setUp()
        self.source = self.folder / "age.py"
        self.source.write_text(CORRECT)

    def start_hanging(self, tests=HANGING_TESTS):
        process = self.start("run", "--test", tests)
        deadline = time.monotonic() + 30
        while not (self.folder / "hanging").exists():
            self.assertLess(time.monotonic(), deadline)
            time.sleep(0.02)
        self.assertEqual(self.source.read_text(), FAULTY)
        return process

    def assert_no_stray_process(self):
        with open(self.folder / "stray") as stray:
            fcntl.flock(stray, fcntl.LOCK_EX | fcntl.LOCK_NB)

    def test_bytecode_is_never_stale(self):
        printed = "2 caught, 0 timed out, 0 survived, 0 not tried\n"
        self.faultline(0, "run", "--test", CACHING_TESTS, stdout=printed)
        self.assertEqual(self.source.read_text(), CORRECT)

    def test_kill_then_edit(self):
        self.source.chmod(0o750)
        process = self.start_hanging()
        process.kill()
        process.wait()
        self.source.write_text("import os\n" + FAULTY)

        result = self.faultline(1, "run", "--test", HANGING_TESTS, stdout=None)
        self.assertIn("age.py:3:19: `18` to `19` survived", result.stdout)
        self.assertEqual(self.source.read_text(), "import os\n" + CORRECT)
        self.assertEqual(self.source.stat().st_mode & 0o777, 0o750)

    def test_kill_after_git_clean(self):
        subprocess.run("git init -q && git add age.py", shell=True, cwd=self.folder, check=True)
        process = self.start_hanging("git clean -xfdq;" + HANGING_TESTS)
        process.kill()
        process.wait()
        self.assertFalse((self.folder / ".faultline").exists())

        self.faultline(0, "recover")
        self.assertEqual(self.source.read_text(), CORRECT)
        self.assertEqual(self.faultline(0, "recover").stderr, "no fault is planted\n")

    def test_subfolder_waits_for_the_run_and_its_recovery(self):
        self.write("lib/more.py", "x = 1\n")
        run = ("run", "--test", "true")
        process = self.start_hanging()
        self.faultline(2, *run, folder="p/lib")
        process.kill()
        process.wait()
        self.faultline(3, *run, folder="p/lib")
        self.faultline(0, "recover")
        self.faultline(1, *run, folder="p/lib", stdout=None)

    def test_recovery_outdates_the_killed_build(self):
        process = self.start_hanging()
        process.kill()
        process.wait()
        self.faultline(0, "recover")
        self.assert_no_stray_process()
        built = (self.folder / "hanging").stat().st_mtime
        self.assertGreater(int(self.source.stat().st_mtime), int(built))
        self.assertLessEqual(self.source.stat().st_mtime, time.time())

    def test_signal_restores_the_file(self):
        process = self.start_hanging()
        process.terminate()
        self.assertEqual(process.wait(20), -signal.SIGTERM)
        self.assertEqual(self.source.read_text(), CORRECT)
        self.assert_no_stray_process()

    def test_endless_loop_times_out(self):
        tests = "grep -q '>=' age.py || yes"
        result = self.faultline(1, "run", "--test", tests, "--timeout", "2s", stdout=None)
        self.assertIn("0 caught, 1 timed out, 1 survived", result.stdout)

    def test_replaced_function_is_tried_again(self):
        self.source.unlink()
        tests = (
            "grep -q 'LIMIT = 3' limit.py || exit 1\n"
            "if grep -q is_open shop.py; then grep -q True shop.py; fi\n"
        )
        self.write("limit.py", "LIMIT = 3\n")
        self.write("shop.py", "def is_open():\n    return True\n")
        printed = "2 caught, 0 timed out, 0 survived, 0 not tried\n"
        self.faultline(0, "run", "--test", tests, stdout=printed)

        self.write("shop.py", "def has_stock():\n    return True\n")
        printed = "1 caught, 0 timed out, 0 survived, 1 not tried\n"
        self.faultline(1, "report", stdout=printed)
        printed = (
            "shop.py:2:12: `True` to `False` survived\n"
            "1 caught, 0 timed out, 1 survived, 0 not tried\n"
        )
        self.faultline(1, "run", "--test", tests, stdout=printed)

    def test_jsx_is_left_out(self):
        self.source.unlink()
        self.write(
            "App.js",
            "export function Hint({ count }) {\n  if (count === 0) return null;\n"
            "  return <p>It's {format(count, 'up to 10 items')}</p>;\n}\n",
        )
        self.write("Group.mjs", "export const group = open => open === true && <>Step 2</>;\n")
        self.write(
            "plain.js",
            '// return <p>hi</p>\nconst tag = "<b>7</b>";\n'
            "const few = n => n < 4 && /<br>/.test(tag);\n",
        )
        printed = "plain.js:3:20: `<` to `>=`\nplain.js:3:22: `4` to `5`\n"
        result = self.faultline(0, "list", stdout=printed)
        self.assertIn("App.js", result.stderr)
        self.assertIn("Group.mjs", result.stderr)

    def test_force_leads_out_of_a_lookalike(self):
        self.source.unlink()
        user = (
            "class User:\n    def is_active(self):\n        return True\n\n"
            "    def name(self):\n        return self.first\n"
        )
        edited = user.replace("True", "self.enabled")
        edited += "\n    def is_admin(self):\n        return False\n"
        self.write("user.py", user)
        self.write("edited.txt", edited)
        tests = "grep -q True user.py || cp edited.txt user.py"
        self.assertIn("resolved", self.faultline(3, "run", "--test", tests).stderr)
        self.assertIn("--force", self.faultline(3, "resolved").stderr)
        self.faultline(0, "resolved", "--force")
        self.assertEqual(self.read("user.py"), edited)
        self.faultline(0, "list", stdout="user.py:9:16: `False` to `True`\n")

    def test_open_file_is_left_alone(self):
        with open(self.source, "a") as writer:
            self.faultline(2, "run", "--test", "true")
            writer.write("# late\n")
        self.assertEqual(self.source.read_text(), CORRECT + "# late\n")

    def test_late_write_to_the_displaced_version_is_kept(self):
        process = self.start_hanging()
        process.kill()
        process.wait()

        # As if an editor had opened the file just before the fault was swapped in.
        with open(self.folder / ".faultline/spare", "a") as writer:
            self.faultline(3, "recover")
            writer.write("# late\n")
        self.faultline(0, "recover")
        self.assertEqual(self.source.read_text(), CORRECT + "# late\n")

    def test_file_replaced_by_a_pipe_or_a_link(self):
        for replace in ["mkfifo age.py", "ln -s nowhere age.py"]:
            tests = f"grep -q '>=' age.py || {{ rm age.py; {replace}; }}"
            self.faultline(3, "run", "--test", tests)
            self.faultline(0, "resolved")
            self.assertFalse(self.source.is_file())
            self.source.unlink()
            self.source.write_text(CORRECT)

    def test_large_repetitive_file(self):
        rest = "table = [" + "a < b, " * 100_000 + "]\n"
        self.source.write_text(CORRECT + rest)
        edits_and_fails = "grep -q '>=' age.py || { sed -i '1i import os' age.py; false; }"
        self.faultline(2, "run", "--test", edits_and_fails)
        self.assertTrue(self.source.read_text() == "import os\n" + CORRECT + rest)


unittest.main()
