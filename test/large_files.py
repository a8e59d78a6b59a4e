#!/usr/bin/env python3
# Gives the built program files that are at its limits, and just past them.
import os
import pathlib
import subprocess

from folder_host import start_for_test, write_files

LIMIT = 256 << 20
start_for_test("live")


def run(*arguments):
    command = [os.environ["PROGRAM"], *arguments, "--address", "https://example.com", "--state", "state"]
    return subprocess.run(command, capture_output=True, text=True, timeout=100)


def write_zeros(path, size):
    with open(path, "wb") as file:
        file.truncate(size)


# Only the files that are read for their references have a limit.
write_files("site", {"index.html": "Home"})
for name in ["a.html", "a.css", "a.js", "a.svg", "a.php"]:
    write_zeros(f"site/{name}", LIMIT + 1)
    for command in ["plan", "publish"]:
        result = run(command, "site")
        assert (result.returncode, result.stdout) == (2, ""), result
        assert name in result.stderr and "256 MiB" in result.stderr, result
    os.remove(f"site/{name}")
assert not os.listdir("live")

write_files("site", {"a.css": b" " * LIMIT})
write_zeros("site/film.mp4", LIMIT + 1)
result = run("plan", "site")
assert (result.returncode, len(result.stdout.splitlines())) == (0, 3), result
