"""What the scripts beside this file share: the built server, calls to it, and README.md's commands."""
import json
import os
import re
import secrets
import subprocess
import time
import urllib.error
import urllib.request
from contextlib import contextmanager
from pathlib import Path

ADMIN = secrets.token_hex(16)


@contextmanager
def running_server():
    with open("server.log", "a") as log:
        settings = {**os.environ, "ADMIN_TOKEN": ADMIN}
        server = subprocess.Popen([os.environ["PROGRAM"]], env=settings, stderr=log)
    try:
        wait_until_up(server)
        yield
    finally:
        server.terminate()
        server.wait()


def wait_until_up(server):
    for _ in range(600):
        assert server.poll() is None, "the server stopped"
        try:
            return urllib.request.urlopen(os.environ["URL"] + "/healthz", timeout=5)
        except OSError:
            time.sleep(0.1)
    raise AssertionError("the server didn't start")


def send(token, path, body=None):
    """Sends a GET, or a POST if there's a body, and returns the reply, even if it's a refusal."""
    request = urllib.request.Request(
        os.environ["URL"] + path,
        data=None if body is None else json.dumps(body).encode(),
        headers={"authorization": f"Bearer {token}", "content-type": "application/json"},
    )
    try:
        return urllib.request.urlopen(request, timeout=60)
    except urllib.error.HTTPError as refusal:
        return refusal


def call(token, path, body=None, status=None):
    """Returns the JSON of a reply that has to succeed, or to have this status."""
    reply = send(token, path, body)
    text = reply.read()
    assert reply.status == (status or (200 if body is None else 201)), (path, reply.status, text)
    return json.loads(text)


def readme_blocks(heading, language):
    """Returns the code blocks of that language, in README.md's section with this heading."""
    readme = (Path(__file__).parent.parent / "README.md").read_text(encoding="utf-8")
    section = readme.split(f"## {heading}\n")[1].split("\n## ")[0]
    return re.findall(f"```{language}\n(.*?)```", section, re.DOTALL)
