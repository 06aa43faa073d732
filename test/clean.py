#!/usr/bin/env python3
"""Cleans folders with the built program, $PROGRAM."""
import os
import unittest

from harness import ProgramTest

ACCEPTED = (
    "fee.py:1:7: `18` to `19` accepted: set by hand\n"
    "1 caught, 0 timed out, 0 survived, 0 not tried, 1 accepted\n"
)


class Clean(ProgramTest):
    def setUp(self):
        super().setUp()
        self.write("fee.py", "FEE = 18\nOPEN = True\n")

    def stop_with_a_verdict(self):
        self.write("check.sh", "grep -q True fee.py || touch broken\ntest ! -e broken\n")
        self.assertIn("stopped passing", self.faultline(2, "run", "--test", "sh check.sh").stderr)

    def test_starting_over(self):
        self.stop_with_a_verdict()
        self.faultline(0, "accept", "fee.py:1:7", "--reason", "set by hand")
        self.faultline(0, "clean", folder="./p/")
        self.assertIn("no campaign", self.faultline(2, "report").stderr)
        self.faultline(0, "run", "--test", "grep -q True fee.py", stdout=ACCEPTED)

        self.write("docs/faultline-accepted.txt", "<<<<<<< HEAD\n")
        self.faultline(0, "clean", folder="p/docs")
        self.faultline(0, "report", stdout=ACCEPTED)

    def test_missing_folder(self):
        self.assertIn("nowhere", self.faultline(2, "clean", folder="nowhere").stderr)

    def test_no_link_is_followed_out_of_the_testers_folder(self):
        self.write("../mine/campaign.json", "mine")
        (self.folder / ".faultline").symlink_to("../mine")
        self.assertIn(".faultline", self.faultline(3, "clean").stderr)

        (self.folder / ".faultline").unlink()
        (self.folder / ".faultline").mkdir()
        (self.folder / ".faultline/link").symlink_to("../../mine")
        self.faultline(0, "clean")
        self.assertEqual(os.listdir(self.folder), ["fee.py"])
        self.assertEqual((self.top / "mine/campaign.json").read_text(), "mine")

    def test_copy_that_cannot_be_removed(self):
        self.stop_with_a_verdict()
        [copy] = self.copies.glob("*.json")
        copy.unlink()
        self.write(copy / "in the way", "")
        self.assertIn(copy.name, self.faultline(2, "clean").stderr)
        self.assertTrue((self.folder / ".faultline/campaign.json").exists())

    def test_among_many_other_folders_copies(self):
        self.stop_with_a_verdict()
        others = {f"{number:064x}.json" for number in range(20_000)}
        for name in others:
            (self.copies / name).touch()
        (self.top / "link").symlink_to("p")
        self.faultline(0, "clean", folder="link")
        self.assertEqual(set(os.listdir(self.copies)), others)


unittest.main()
