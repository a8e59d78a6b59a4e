#!/usr/bin/env python3
# Publishes a large site in which every page may use every other, by way of a long chain of scripts
# and a search index. Every folder has an image of the same name, and the next release replaces it.
import json

from folder_host import start_for_test, write_files
from program import publish_cleanly

pages = 2000
start_for_test("live")


def publish(image):
    files = {"index.html": "Home", "inc/top.php": '<script src="/js/0.js"></script>'}
    for page in range(pages):
        files[f"{page}/index.php"] = f'<?php include "../inc/top.php" ?><img src="{image}">'
        files[f"{page}/{image}"] = "picture"
        files[f"js/{page}.js"] = f'import "./{page + 1}.js"'
    files[f"js/{pages}.js"] = json.dumps([f"/{page}/" for page in range(pages)])
    write_files(image, files)
    return [line.split()[0] for line in publish_cleanly(image)]


assert publish("a.jpg") == ["upload"] * (3 * pages + 3)
assert publish("a.webp") == ["upload"] * (2 * pages) + ["retire"] * pages
