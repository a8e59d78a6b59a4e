"""Runs the built program, for the scripts in this folder."""
import os
import subprocess
import time


def command(*arguments):
    return [os.environ["PROGRAM"], *arguments, "--address", "https://example.com", "--state", "state"]


def run(*arguments, timeout=100):
    return subprocess.run(command(*arguments), capture_output=True, text=True, timeout=timeout)


def publish_cleanly(*arguments):
    """Returns the report's lines, and prints how long the run took."""
    started = time.monotonic()
    result = run("publish", *arguments, timeout=None)
    assert result.returncode == 0, result
    lines = result.stdout.splitlines()
    print(f"{len(lines)} lines in {time.monotonic() - started:.1f} s")
    return lines
