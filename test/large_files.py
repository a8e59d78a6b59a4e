#!/usr/bin/env python3
# Gives the built program files that are at its limits, and just past them.
import os
import pathlib
import random
import shutil
import time

from folder_host import start_for_test, write_files
from program import run

LIMIT = 256 << 20
start_for_test("live")


def write_zeros(path, size):
    with open(path, "wb") as file:
        file.truncate(size)


# Only the files that are read for their references have a limit.
write_files("site", {"index.html": "Home"})
for name in ["a.html", "a.css", "a.js", "a.svg", "a.php"]:
    write_zeros(f"site/{name}", LIMIT + 1)
    for command in ["plan", "publish"]:
        result = run(command, "site")
        assert (result.returncode, result.stdout) == (2, ""), result
        assert name in result.stderr and "256 MiB" in result.stderr, result
    os.remove(f"site/{name}")
assert not os.listdir("live")

write_files("site", {"a.css": b" " * LIMIT})
write_zeros("site/film.mp4", LIMIT + 1)
result = run("plan", "site")
assert (result.returncode, len(result.stdout.splitlines())) == (0, 3), result
os.remove("site/a.css")

# A copy may have any size. One that can't be saved stops the run, and nothing's left half done.
write_files("site", {"film.mp4": "ours"})
write_zeros("live/film.mp4", LIMIT + 1)
result = run("plan", "site", "--copies", "new/seen")
assert result.returncode == 1 and os.path.getsize("new/seen/client/film.mp4") == LIMIT + 1, result
assert os.listdir("new/seen") == ["client"]
result = run("plan", "site", "--copies", "new/seen/client/film.mp4/below")
assert result.returncode == 3 and "can't save a copy of film.mp4" in result.stderr, result
os.symlink("site", "link")
result = run("plan", "site", "--copies", "link/seen")
assert result.returncode == 2 and "inside the build" in result.stderr, result
os.remove("site/film.mp4")


def merge(base, client, build):
    """Returns the report of a merge and the live page, in a new site."""
    for folder in ["live", "state"]:
        shutil.rmtree(folder)
    write_files("live", {"index.html": base})
    write_files("site", {"index.html": base})
    assert run("publish", "site").returncode == 0
    write_files("live", {"index.html": client})
    write_files("site", {"index.html": build})
    started = time.monotonic()
    result = run("publish", "site", "--merge")
    seconds = time.monotonic() - started
    print(f"{len(base)} bytes in {seconds:.1f} s: {result.stdout[:60]!r}")
    assert seconds < 20
    return result.stdout, pathlib.Path("live/index.html").read_text()


def changed(pieces, *starts):
    """Replaces 50 of the pieces for each start, all through the file."""
    pieces = list(pieces)
    for start in starts:
        for at in range(start, len(pieces), len(pieces) // 50):
            pieces[at] = f"{at}>"
    return "".join(pieces)


# These have the most pieces that 200 KiB can, and the most pieces and bytes that the limits allow.
for pieces in [["\n"] * 204_800, [f"<p id={at:072}>" for at in range(209_715)], ["}"] * 210_000]:
    report, page = merge(changed(pieces), changed(pieces, 0), changed(pieces, 2000))
    assert report.startswith("merge index.html\nkept") and page == changed(pieces, 0, 2000), report

rng = random.Random(1)
base, client, build = ("".join(rng.choices("\n>}", k=210_000)) for _ in range(3))
report, page = merge(base, client, build)
assert "clash" in report and page == client, report
report, page = merge(base, client + ">", build)
assert "the client edited it" in report and page == client + ">", report
