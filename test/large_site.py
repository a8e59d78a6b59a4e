#!/usr/bin/env python3
# Publishes a large site, and then a release that moves every page and replaces every image.
# That release is skipped the first time.
# Give a number of pages to try another size.
import os
import pathlib
import sys

from folder_host import start_for_test, write_files
from program import publish_cleanly

pages = int(sys.argv[1]) if len(sys.argv) > 1 else 2000
start_for_test("live")


def write_release(name):
    menu = "".join(f'<li><a href="/{name}/{page}.html">Page {page}</a>' for page in range(50))
    files = {"index.html": menu, f"{name}.mp4": os.urandom(50 << 20)}
    for page in range(pages):
        files[f"{name}/{page}.png"] = os.urandom(1000)
        files[f"{name}/{page}.html"] = (
            f'{menu}<img src="{page}.png"><a href="{(page + 1) % pages}.html">Next</a>'
            + "<p>Lorem ipsum dolor sit amet.</p>" * 200
        )
    write_files(name, files)


write_release("old")
assert len(publish_cleanly("old")) == 2 * pages + 2

write_release("new")
write_files(".", {"moves": "".join(f"old/{page}.html -> new/{page}.html\n" for page in range(pages))})
# One pattern for each of the new pages and images, and one for all the rest.
skips = [word for page in range(pages) for word in ["--skip", f"*w/{page}.*"]] + ["--skip", "*"]
assert len(publish_cleanly("new", "--moves", "moves", *skips)) == 2 * pages + 2
assert not os.path.exists("live/new") and not os.path.exists("live/new.mp4")
assert len(publish_cleanly("new", "--moves", "moves")) == 4 * pages + 3
assert len(publish_cleanly("new")) == 0
assert pathlib.Path("live/new.mp4").read_bytes() == pathlib.Path("new/new.mp4").read_bytes()
assert not list(pathlib.Path("live/old").glob("*.png"))
