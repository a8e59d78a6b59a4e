#!/usr/bin/env python3
# Publishes two releases with the built program, over a real socket, and kills it in the second.
import pathlib
import subprocess
from xml.etree import ElementTree

from folder_host import start_for_test, write_files
from program import command, run

host = start_for_test("live")


def report(exit_code, *arguments):
    result = run(*arguments, "--settle", "100ms", timeout=60)
    assert (result.returncode, result.stderr) == (exit_code, ""), result
    return result.stdout.splitlines()


first = {
    "index.html": '<a href="about.html"></a><img src="caf%C3%A9 100%25 %231.png">',
    "about.html": '<link rel="stylesheet" href="old.css">',
    "old.css": "",
    "café 100% #1.png": bytes(range(256)),
}
write_files("one", first)
assert len(report(0, "publish", "one")) == len(first)
for path in first:
    assert pathlib.Path("live", path).read_bytes() == pathlib.Path("one", path).read_bytes()

write_files("two", {
    "index.html": '<a href="team/"></a>',
    "team/index.html": '<link rel="stylesheet" href="../new.css">',
    "new.css": "p {}",
})
write_files(".", {"moves": "about.html -> team/\n"})
write_files("live", {"index.html": '<img src="café 100%25 %231.png">'})

# The program dies once the host has stored its first file, and before it hears so.
host.handle_error = lambda *_: None
with host.lock:
    process = subprocess.Popen(command("publish", "two", "--moves", "moves"))
    host.on_write = process.kill
assert process.wait(timeout=60) == -9
host.on_write = lambda: None

*resumed, conflict = report(1, "publish", "two", "--moves", "moves")
assert resumed == [
    "wait 100ms for the host to finish an earlier run's writes",
    "upload team/index.html",
    "redirect about.html -> team/index.html",
    "retire old.css",
    "waiting café 100% #1.png: index.html refers to it",
], resumed
assert conflict.startswith("conflict index.html: the client edited it"), conflict

approved = report(0, "publish", "two", "--approve", conflict.split()[-1])
assert approved == ["upload index.html", "retire café 100% #1.png"], approved
assert report(0, "plan", "two") == []

# A redirect at any kind of address is sent as a page, and at .xhtml a browser parses it as XML.
types = {"a.php": "text/html", "b.shtml": "text/html", "c.xhtml": "application/xhtml+xml"}
write_files(".", {"moves": "".join(f"{path} -> team/\n" for path in types)})
assert len(report(0, "publish", "two", "--moves", "moves")) == len(types)
assert {path: host.content_types[path] for path in types} == types
assert "<?" not in pathlib.Path("live/a.php").read_text()
refresh = ElementTree.parse("live/c.xhtml").find("head/meta[@http-equiv]", {"": "http://www.w3.org/1999/xhtml"})
assert refresh.attrib == {"http-equiv": "refresh", "content": "0; url=team/"}
assert report(0, "plan", "two") == []
