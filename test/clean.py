#!/usr/bin/env python3
"""Cleans folders with the built program, $PROGRAM."""
import os
import subprocess
import tempfile
import unittest
from pathlib import Path

PROGRAM = os.environ["PROGRAM"]
ACCEPTED = (
    "fee.py:1:7: `18` to `19` accepted: set by hand\n"
    "1 caught, 0 timed out, 0 survived, 0 not tried, 1 accepted\n"
)


class Clean(unittest.TestCase):
    def setUp(self):
        self.top = Path(tempfile.mkdtemp(dir=".")).absolute()
        self.copies = self.top / "state/faultline"
        self.write("p/fee.py", "FEE = 18\nOPEN = True\n")

    def write(self, name, contents):
        (self.top / name).parent.mkdir(parents=True, exist_ok=True)
        (self.top / name).write_text(contents)

    def faultline(self, exit_code, *arguments, stdout=""):
        result = subprocess.run(
            [PROGRAM, *arguments],
            cwd=self.top,
            env={**os.environ, "XDG_STATE_HOME": str(self.copies.parent)},
            capture_output=True,
            text=True,
            timeout=50,
        )
        self.assertEqual((result.returncode, result.stdout), (exit_code, stdout), result.stderr)
        return result.stderr

    def stop_with_a_verdict(self):
        self.write("p/check.sh", "grep -q True fee.py || touch broken\ntest ! -e broken\n")
        self.assertIn("stopped passing", self.faultline(2, "run", "p", "--test", "sh check.sh"))

    def test_starting_over(self):
        self.stop_with_a_verdict()
        self.faultline(0, "accept", "p", "fee.py:1:7", "--reason", "set by hand")
        self.faultline(0, "clean", "./p/")
        self.assertIn("no campaign", self.faultline(2, "report", "p"))
        self.faultline(0, "run", "p", "--test", "grep -q True fee.py", stdout=ACCEPTED)

        self.write("p/docs/faultline-accepted.txt", "<<<<<<< HEAD\n")
        self.faultline(0, "clean", "p/docs")
        self.faultline(0, "report", "p", stdout=ACCEPTED)

    def test_missing_folder(self):
        self.assertIn("nowhere", self.faultline(2, "clean", "nowhere"))

    def test_no_link_is_followed_out_of_the_testers_folder(self):
        self.write("mine/campaign.json", "mine")
        (self.top / "p/.faultline").symlink_to("../mine")
        self.assertIn(".faultline", self.faultline(3, "clean", "p"))

        (self.top / "p/.faultline").unlink()
        (self.top / "p/.faultline").mkdir()
        (self.top / "p/.faultline/link").symlink_to("../../mine")
        self.faultline(0, "clean", "p")
        self.assertEqual(os.listdir(self.top / "p"), ["fee.py"])
        self.assertEqual((self.top / "mine/campaign.json").read_text(), "mine")

    def test_copy_that_cannot_be_removed(self):
        self.stop_with_a_verdict()
        [copy] = self.copies.glob("*.json")
        copy.unlink()
        self.write(copy / "in the way", "")
        self.assertIn(copy.name, self.faultline(2, "clean", "p"))
        self.assertTrue((self.top / "p/.faultline/campaign.json").exists())

    def test_among_many_other_folders_copies(self):
        self.stop_with_a_verdict()
        others = {f"{number:064x}.json" for number in range(20_000)}
        for name in others:
            (self.copies / name).touch()
        (self.top / "link").symlink_to("p")
        self.faultline(0, "clean", "link")
        self.assertEqual(set(os.listdir(self.copies)), others)


unittest.main()
