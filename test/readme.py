#!/usr/bin/env python3
"""Runs README.md's examples, in order, with the built program."""
import re
import subprocess
import unittest
from pathlib import Path

from harness import PROGRAM, TIME_LIMIT, ProgramTest

README = Path(__file__).resolve().parent.parent / "README.md"


class Readme(ProgramTest):
    def test_examples_run_as_shown(self):
        (self.top / "out").mkdir()
        (self.top / "out/faultline").symlink_to(PROGRAM)
        exit_codes = []

        # Each `sh` block is followed by a `text` block if it prints anything.
        for example in README.read_text().split("```sh\n")[1:]:
            commands, rest = example.split("```\n", 1)
            result = subprocess.run(
                ["sh", "-ec", commands],
                cwd=self.top,
                env=self.environment,
                capture_output=True,
                text=True,
                timeout=TIME_LIMIT,
            )
            shown = "".join(re.findall("```text\n(.*?)```", rest, re.DOTALL))
            self.assertEqual(result.stdout, shown, result.stderr)
            exit_codes.append(result.returncode)

        self.assertEqual(exit_codes, [1, 0, 0])


unittest.main()
