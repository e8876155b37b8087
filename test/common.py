"""The files and the command that the Python scripts share. They run in an empty folder."""

import os
import subprocess
from pathlib import Path

ARCHIVE, QUEUE, LABELS = Path("archive"), Path("queue"), Path("labels")
REGISTER, ISSUED, PROGRESS = ARCHIVE / "register.txt", ARCHIVE / "issued.txt", ARCHIVE / "progress.txt"
COMMAND = [os.environ["PROGRAM"], QUEUE, "--register", ARCHIVE, "--labels", LABELS]


def run_program(*options, **settings):
    """Runs the queue to its end. Any settings are passed on to subprocess.run."""
    return subprocess.run([*COMMAND, *options], capture_output=True, text=True, timeout=60, **settings)
