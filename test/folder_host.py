"""A stand-in for the hosting service, which keeps the live site in a folder.

    python3 test/folder_host.py FOLDER PORT

It accepts any token, and listens only on this machine. To play the client, edit the folder's files.
"""
import http.server
import json
import os
import pathlib
import sys
import threading
import urllib.parse


def etag_of(file):
    if not file.is_file():
        return None
    stat = file.stat()
    return f'"{stat.st_ino}-{stat.st_size}-{stat.st_mtime_ns}"'


class Handler(http.server.BaseHTTPRequestHandler):
    protocol_version = "HTTP/1.1"
    disable_nagle_algorithm = True

    def handle_call(self):
        size = int(self.headers.get("Content-Length", 0))
        body = self.rfile.read(size)
        names = urllib.parse.unquote(self.path).split("/")[1:]
        if len(body) < size or names[0] != "files" or ".." in names:
            return self.reply(400)
        with self.server.lock:
            if names == ["files"]:
                return self.list_files()
            self.handle_file(self.server.folder.joinpath(*names[1:]), body)

    do_GET = do_PUT = do_DELETE = handle_call

    def list_files(self):
        folder = self.server.folder
        files = [file for file in folder.rglob("*") if file.is_file()]
        listing = [{"path": file.relative_to(folder).as_posix(), "etag": etag_of(file)} for file in files]
        self.reply(200, json.dumps({"files": listing}).encode())

    def handle_file(self, file, body):
        etag = etag_of(file)
        if self.command == "GET":
            return self.reply(200, file.read_bytes(), etag) if etag else self.reply(404)
        if self.headers.get("If-Match", etag) != etag or ("If-None-Match" in self.headers and etag):
            return self.reply(412)
        if self.command == "DELETE":
            file.unlink(missing_ok=True)
        else:
            file.parent.mkdir(parents=True, exist_ok=True)
            partial = file.with_name(file.name + ".partial")
            partial.write_bytes(body)
            os.replace(partial, file)
            self.server.content_types[file.name] = self.headers["Content-Type"]
        self.server.on_write()
        self.reply(200, etag=etag_of(file))

    def reply(self, status, body=b"", etag=None):
        self.send_response(status)
        self.send_header("Content-Length", str(len(body)))
        if etag:
            self.send_header("ETag", etag)
        self.end_headers()
        self.wfile.write(body)

    def log_message(self, *_):
        pass


class FolderHost(http.server.ThreadingHTTPServer):
    def __init__(self, folder, port):
        super().__init__(("127.0.0.1", port), Handler)
        self.folder = pathlib.Path(folder)
        self.folder.mkdir(exist_ok=True)
        self.lock = threading.Lock()
        self.on_write = lambda: None
        self.content_types = {}


def start_for_test(folder):
    """Serves in the background, and points the programs that the test runs at it."""
    host = FolderHost(folder, int(os.environ["PORT"]))
    threading.Thread(target=host.serve_forever, daemon=True).start()
    os.environ.update(HOST_URL=f"http://127.0.0.1:{host.server_port}", HOST_TOKEN="placeholder-token")
    return host


def write_files(folder, files):
    for path, contents in files.items():
        file = pathlib.Path(folder, path)
        file.parent.mkdir(parents=True, exist_ok=True)
        file.write_bytes(contents if isinstance(contents, bytes) else contents.encode())


if __name__ == "__main__":
    FolderHost(sys.argv[1], int(sys.argv[2])).serve_forever()
