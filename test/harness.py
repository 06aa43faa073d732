"""What the scripts share: a folder for each test, and one way to run the built program there."""
import os
import subprocess
import tempfile
import unittest
from pathlib import Path

PROGRAM = os.environ["PROGRAM"]
TIME_LIMIT = 50  # seconds


class ProgramTest(unittest.TestCase):
    """The program starts in `top`, works on `folder`, and keeps its backups in `copies`."""

    def setUp(self):
        self.top = Path(tempfile.mkdtemp(dir=".")).absolute()
        self.folder = self.top / "p"
        self.copies = self.top / "state/faultline"
        self.environment = {**os.environ, "XDG_STATE_HOME": str(self.copies.parent)}
        self.folder.mkdir()

    def write(self, name, contents, encoding="utf-8"):
        path = self.folder / name
        path.parent.mkdir(parents=True, exist_ok=True)
        path.write_text(contents, encoding)

    def read(self, name):
        return (self.folder / name).read_text()

    def start(self, command, *options, folder="p", **streams):
        process = subprocess.Popen(
            [PROGRAM, command, folder, *options],
            cwd=self.top,
            env=self.environment,
            text=True,
            **streams,
        )
        self.addCleanup(process.kill)
        return process

    def faultline(self, exit_code, command, *options, folder="p", stdout=""):
        """Runs a command to its end. With stdout=None, the caller checks what it printed."""
        pipe = subprocess.PIPE
        process = self.start(command, *options, folder=folder, stdout=pipe, stderr=pipe)
        printed, said = process.communicate(timeout=TIME_LIMIT)
        self.assertEqual(process.returncode, exit_code, said[:1000])
        if stdout is not None:
            self.assertEqual(printed, stdout, said[:1000])
        return subprocess.CompletedProcess(process.args, exit_code, printed, said)
