"""What the scripts in this folder share. With no #! line, it isn't run as a test itself."""
import os
import subprocess
import sys

sys.path.insert(0, os.path.join(os.path.dirname(os.path.abspath(__file__)), "..", "demo"))
import water  # The scripts make their runs with this.

PROGRAM = os.environ["PROGRAM"]


def try_ptq(command, stdin=b""):
    """Runs the built program, and returns its exit code and all that it printed."""
    return subprocess.run([PROGRAM, *command.split()], input=stdin, capture_output=True)


def ptq(command, stdin=b""):
    """The same, for a command that has to succeed."""
    done = try_ptq(command, stdin)
    assert done.returncode == 0, (command, done.returncode, done.stderr)
    return done
