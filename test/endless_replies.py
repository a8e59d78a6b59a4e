#!/usr/bin/env python3
# Has the host send the built program replies that never end, or that are just at the size limit.
import itertools
import os
import pathlib
import time

from folder_host import Handler, start_for_test, write_files
from program import run

LIMIT = 256 << 20
host = start_for_test("live")
host.handle_error = lambda *_: None
write_files("site", {"index.html": "Home"})
write_files("live", {"news.html": ""})


def slowly():
    while True:
        yield b" "
        time.sleep(1)


def spaces(size):
    for sent in range(0, size, 1 << 20):
        yield b" " * min(1 << 20, size - sent)


def publish(path, pieces, *options, length=None):
    """Runs the program while GET `path` answers with `pieces`, and counts the times that it's asked."""
    asked = []

    # This doesn't take the host's lock, so other files can be downloaded meanwhile.
    def get(self):
        if self.path != path:
            return self.handle_call()
        asked.append(path)
        self.send_response(200)
        self.send_header(*(("Content-Length", length) if length else ("Transfer-Encoding", "chunked")))
        self.end_headers()
        for piece in itertools.chain(pieces, [b""]):
            self.wfile.write(piece if length else b"%x\r\n%b\r\n" % (len(piece), piece))

    Handler.do_GET = get
    return run("publish", "site", *options, timeout=10 if options else 100), len(asked)


def expect_stop(outcome, *words):
    result, times_asked = outcome
    assert (result.returncode, result.stdout, times_asked) == (3, "", 1), outcome
    assert all(word in result.stderr for word in words), result
    assert not pathlib.Path("live/index.html").exists()


for path, name in [("/files/news.html", "news.html"), ("/files", "list")]:
    expect_stop(publish(path, spaces(LIMIT + 1)), name, "256 MiB")
    expect_stop(publish(path, spaces(LIMIT + 1), length=LIMIT + 1), name, "256 MiB")
    expect_stop(publish(path, slowly(), "--timeout", "2s"), name, "2s")

# A video is only compared, so time is its one limit.
write_files("site", {"film.mp4": "ours"})
write_files("live", {"film.mp4": "theirs"})
expect_stop(publish("/files/film.mp4", spaces(1 << 60), "--timeout", "2s"), "film.mp4", "2s")
os.remove("site/film.mp4")

result, _ = publish("/files/news.html", spaces(LIMIT))
assert (result.returncode, result.stdout) == (0, "upload index.html\n"), result

write_files("site", {"film.mp4": "ours"})
result, _ = publish("/files/film.mp4", spaces(LIMIT + 1))
assert result.returncode == 1 and result.stdout.startswith("conflict film.mp4"), result
