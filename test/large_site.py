#!/usr/bin/env python3
# Publishes a large site, and then a release that moves every page and replaces every image.
# That release is skipped the first time.
# Give a number of pages to try another size.
import os
import pathlib
import subprocess
import sys
import time

from folder_host import start_for_test, write_files

pages = int(sys.argv[1]) if len(sys.argv) > 1 else 2000
start_for_test("live")


def write_release(name):
    menu = "".join(f'<li><a href="/{name}/{page}.html">Page {page}</a>' for page in range(50))
    files = {"index.html": menu, f"{name}.mp4": os.urandom(50 << 20)}
    for page in range(pages):
        files[f"{name}/{page}.png"] = os.urandom(1000)
        files[f"{name}/{page}.html"] = (
            f'{menu}<img src="{page}.png"><a href="{(page + 1) % pages}.html">Next</a>'
            + "<p>Lorem ipsum dolor sit amet.</p>" * 200
        )
    write_files(name, files)


def publish(*arguments):
    started = time.monotonic()
    command = [os.environ["PROGRAM"], "publish", *arguments, "--address", "https://example.com", "--state", "state"]
    lines = subprocess.run(command, check=True, stdout=subprocess.PIPE, text=True).stdout.splitlines()
    print(f"{len(lines)} lines in {time.monotonic() - started:.1f} s")
    return len(lines)


write_release("old")
assert publish("old") == 2 * pages + 2

write_release("new")
write_files(".", {"moves": "".join(f"old/{page}.html -> new/{page}.html\n" for page in range(pages))})
# One pattern for each of the new pages and images, and one for all the rest.
skips = [word for page in range(pages) for word in ["--skip", f"*w/{page}.*"]] + ["--skip", "*"]
assert publish("new", "--moves", "moves", *skips) == 2 * pages + 2
assert not os.path.exists("live/new") and not os.path.exists("live/new.mp4")
assert publish("new", "--moves", "moves") == 4 * pages + 3
assert publish("new") == 0
assert pathlib.Path("live/new.mp4").read_bytes() == pathlib.Path("new/new.mp4").read_bytes()
assert not list(pathlib.Path("live/old").glob("*.png"))
