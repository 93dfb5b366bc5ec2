"""What the Python scripts share. Each runs in an empty folder, with the built program in $PROGRAM."""
import os, subprocess

FERRY = os.environ["PROGRAM"]


def ferry(exit_code, *arguments):
    """Runs the program, checks its exit code and returns what it printed."""
    outcome = subprocess.run([FERRY, *arguments], capture_output=True, text=True, timeout=60)
    assert outcome.returncode == exit_code, outcome.stderr[:1000]
    return outcome
