#!/usr/bin/env python3
"""Retries and accepts survivors with the built program, $PROGRAM."""
import hashlib
import json
import os
import unittest

from harness import ProgramTest

FEE = "def fee(age):\n    if age >= 18:\n        return 5\n    return None\n"
RUN = ("run", "--test", "sh check.sh")


class Survivors(ProgramTest):
    def test_working_down_to_none(self):
        self.write("fee.py", FEE)
        self.write("check.sh", "grep -q '>=' fee.py\n")
        self.faultline(
            1,
            *RUN,
            stdout="fee.py:2:15: `18` to `19` survived\nfee.py:3:16: `5` to `4` survived\n"
            "1 caught, 0 timed out, 2 survived, 0 not tried\n",
        )

        self.write("check.sh", "grep -q 'return 5' fee.py\n")
        self.faultline(
            1,
            *RUN, "--retry",
            stdout="fee.py:2:15: `18` to `19` survived\n"
            "2 caught, 0 timed out, 1 survived, 0 not tried\n",
        )

        refused = self.faultline(2, "accept", "fee.py:2:15", "fee.py:3:16", "--reason", "harmless")
        self.assertIn("fee.py:3:16", refused.stderr)
        self.faultline(2, "unaccept", "fee.py:2:15")
        self.faultline(0, "accept", "fee.py:2:15", "--reason", "checked at the door")

        edited = "# What a visitor pays.\n\n" + FEE.replace("18:\n", "18:\n\n")
        self.write("fee.py", edited)
        self.write("check.sh", "grep -q '>=' fee.py && grep -q 'return 5' fee.py\n")
        self.faultline(
            0,
            *RUN, "--fresh",
            stdout="fee.py:4:15: `18` to `19` accepted: checked at the door\n"
            "2 caught, 0 timed out, 0 survived, 0 not tried, 1 accepted\n",
        )

        self.write("fee.py", edited.replace("def fee", "def fine"))
        lapsed = self.faultline(
            1,
            *RUN,
            stdout="fee.py:4:15: `18` to `19` survived\n"
            "2 caught, 0 timed out, 1 survived, 0 not tried\n",
        )
        self.assertIn("lapsed", lapsed.stderr)

        self.write("faultline-accepted.txt", "<<<<<<< HEAD\n=======\n>>>>>>> other\n")
        self.assertIn("faultline-accepted.txt", self.faultline(2, "report").stderr)

    def test_retry_needs_the_same_tests(self):
        self.write("a.py", "X = 1\n")
        report = "0 caught, 1 timed out, 0 survived, 0 not tried\n"
        tests = "grep -q 1 a.py || sleep 30"
        self.faultline(0, "run", "--test", tests, "--timeout", "1s", stdout=report)
        self.assertIn("--fresh", self.faultline(2, "run", "--test", "true", "--retry").stderr)

    def test_file_that_is_not_utf8_in_name_or_contents(self):
        source = self.folder / os.fsdecode(b"caf\xe9.py")
        source.write_bytes(b"# caf\xe9\r\nx = 1\r\n")
        self.assertIn("isn't valid UTF-8", self.faultline(2, "run", "--test", "true").stderr)

        source.write_bytes("# café\r\nx = 1\r\n".encode())
        self.faultline(1, "run", "--test", "true", stdout=None)
        place = self.faultline(0, "list", stdout=None).stdout.split(": ")[0]
        self.faultline(0, "accept", place, "--reason", "déjà vu")
        source.write_bytes(b"import os\r\n" + source.read_bytes())
        result = self.faultline(0, "run", "--test", "true", stdout=None)
        self.assertIn("accepted: déjà vu", result.stdout)

    # Trying this many faults would take hours, so this writes the verdicts that a run would have.
    def write_with_every_fault_survived(self, contents):
        self.write("big.py", contents)
        version = hashlib.sha256(contents.encode()).hexdigest()
        verdicts = {f"big.py {version}@{at}": "survived" for at, c in enumerate(contents) if c == "<"}
        campaign = {"test_line": "true", "selection": {"only": [], "skip": []}, "verdicts": verdicts}
        self.write(".faultline/campaign.json", json.dumps(campaign))

    def test_many_acceptances_in_a_large_file(self):
        contents = "".join(f"a{line} < b\n" for line in range(50_000))
        self.write_with_every_fault_survived(contents)
        listed = self.faultline(0, "list", stdout=None).stdout
        places = [line.split(": ")[0] for line in listed.splitlines()]
        self.faultline(0, "accept", *places[::25], "--reason", "fine")

        self.write_with_every_fault_survived("import os\n" + contents.replace("a26 ", "c "))
        result = self.faultline(1, "report", stdout=None)
        self.assertTrue(result.stdout.endswith("48001 survived, 0 not tried, 1999 accepted\n"))
        self.assertEqual(result.stderr.count("lapsed"), 1)
        self.faultline(0, "unaccept", "--lapsed")
        self.faultline(1, "run", "--test", "true", stdout=result.stdout)


unittest.main()
