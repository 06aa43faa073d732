#!/usr/bin/env python3
"""Tries the built program, $PROGRAM, on edits during a fault, fresh starts and other encodings."""
import unittest

from harness import ProgramTest

ONE_FAULT = (
    'def fee(age):\n    log("fee asked")\n    if age >= LIMIT:\n'
    "        return full_price(age)\n    return child_price(age)\n"
)
FEE = (
    "def fee(age):\n    if age >= LIMIT:\n        return full_price(age)\n"
    '    log("child visitor here")\n    return 5\n'
)


class Recoveries(ProgramTest):
    def save_during_fault(self, exit_code, source, correct, edited):
        """Saves `edited` once a fault has replaced `correct`."""
        self.write("a.py", source)
        self.write("edited.txt", edited)
        tests = f"grep -q '{correct}' a.py || cp edited.txt a.py"
        return self.faultline(exit_code, "run", "--test", tests).stderr

    def stop_for_help(self, source, correct, edited):
        said = self.save_during_fault(3, source, correct, edited)
        self.assertIn("resolved", said)
        self.faultline(3, "recover")
        self.assertTrue(self.read("a.py") == edited)
        return said

    def test_respaced_line_with_a_new_comment(self):
        edited = "import os\n" + ONE_FAULT.replace("age >= LIMIT:", "age<LIMIT:  # checked")
        said = self.save_during_fault(2, ONE_FAULT, ">=", edited)
        self.assertIn("a.py:4:11: `<` was changed back to `>=`", said)
        self.assertEqual(self.read("a.py"), edited.replace("<", ">="))
        self.faultline(0, "list", stdout="a.py:4:11: `>=` to `<`\n")

    def test_line_kept_as_a_comment(self):
        lines = "# if age < LIMIT:\n    if age < ADULT_AGE:"
        self.stop_for_help(ONE_FAULT, ">=", ONE_FAULT.replace("if age >= LIMIT:", lines))

    def test_twin_on_the_last_line(self):
        above = "import os\nname = os.getenv(HOME)\n"
        self.stop_for_help(above + "ready = True\n", "True", above + "ready = False\n" * 2)

    def test_mended_logic(self):
        source = (
            "class User:\n    def is_adult(self):\n        return self.age >= 18\n\n"
            "    def name(self):\n        return self.first\n"
        )
        self.stop_for_help(source, ">=", source.replace("self.age >=", "not self.age <"))

    def test_earlier_fault(self):
        said = self.stop_for_help(FEE, "return 5", "# mine\n" + FEE.replace(">=", "<"))
        self.assertIn("a.py:3:12", said)
        self.faultline(3, "resolved")
        self.write("a.py", "# mine\n" + FEE)
        self.faultline(0, "recover")

    def test_earlier_fault_beside_the_latest(self):
        stale = "# mine\n" + FEE.replace(">=", "<")
        said = self.save_during_fault(3, FEE, "return 5", stale.replace("5", "4"))
        self.assertIn("a.py:6:12: `4` was changed back to `5`", said)
        self.assertEqual(self.read("a.py"), stale)
        self.assertIn("a.py:3:12", self.faultline(3, "clean").stderr)
        self.write("a.py", "# mine\n" + FEE)
        self.faultline(0, "recover")

    def test_earlier_fault_in_a_large_file_that_was_rewritten(self):
        rest = "".join(f"row_{n} = old(a < b)\nreset(0)\n" for n in range(30_000))
        edited = FEE.replace(">=", "<") + rest.replace("old", "new")
        self.assertIn("a.py:2:12", self.stop_for_help(FEE + rest, "return 5", edited))

    def test_fresh_run_whose_tests_fail(self):
        run = ("run", "--test", "sh check.sh")
        self.write("a.py", "X = 1\n")
        self.write("check.sh", "grep -q 1 a.py\n")
        self.faultline(0, *run, stdout="1 caught, 0 timed out, 0 survived, 0 not tried\n")
        self.write("check.sh", "false\n")
        self.assertIn("tests.log", self.faultline(2, *run, "--fresh").stderr)
        self.write("check.sh", "true\n")
        report = "a.py:1:5: `1` to `0` survived\n0 caught, 0 timed out, 1 survived, 0 not tried\n"
        self.faultline(1, *run, stdout=report)

    def test_other_encodings(self):
        source = 'print("一覧表", "page 2")\nX = 1\n'
        self.write("Wide.java", "// Copyright 2024\nclass Wide { }\n", "utf-16-le")
        self.write("jis.py", source, "shift_jis")
        self.write("b.py", source)
        said = self.faultline(0, "list", stdout="b.py:2:5: `1` to `0`\n").stderr
        self.assertIn("Wide.java", said)
        self.assertIn("jis.py", said)


unittest.main()
