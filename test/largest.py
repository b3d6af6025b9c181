#!/usr/bin/env python3
"""Runs the built server on the largest site that it allows, with many booths writing at once."""
import json
import os
import secrets
import subprocess
import time
import urllib.error
import urllib.request
from concurrent.futures import ThreadPoolExecutor

ADMIN = secrets.token_hex(16)
ELECTIONS = [f"{i:_>40}" for i in range(20)]
BOOTHS = 100
MAX_REVISIONS = 1000


def call(token, path, body=None, status=None):
    """Sends a GET, or a POST if there's a body, and returns the JSON of the expected reply."""
    request = urllib.request.Request(
        os.environ["URL"] + path,
        data=None if body is None else json.dumps(body).encode(),
        headers={"authorization": f"Bearer {token}", "content-type": "application/json"},
    )
    try:
        reply = urllib.request.urlopen(request, timeout=60)
    except urllib.error.HTTPError as refusal:
        reply = refusal
    text = reply.read()
    assert reply.status == (status or (200 if body is None else 201)), (path, reply.status, text)
    return json.loads(text)


def wait_until_up(server):
    for _ in range(600):
        assert server.poll() is None, "the server stopped"
        try:
            return urllib.request.urlopen(os.environ["URL"] + "/healthz", timeout=5)
        except OSError:
            time.sleep(0.1)
    raise AssertionError("the server didn't start")


def add_booth(site, number):
    """Returns the booth's path, and its two officials' tokens."""
    name = f"{number:é>100}"
    booth = call(ADMIN, "/booths", {"site_id": site, "name": name, "elections": ELECTIONS})["id"]
    official = {"name": name, "role": "official", "booth_id": booth}
    ids = [call(ADMIN, "/accounts", official)["id"] for _ in range(2)]
    return f"/booths/{booth}", [call(ADMIN, f"/accounts/{id}/token", {})["token"] for id in ids]


def sheet(replaces, gaps):
    totals = {"received": 999_999, "handed_out": 876_543, "canceled": 123_456}
    tallies = [
        {"election": election, "totals": {**totals, "found": 876_543 + gap}, "is_sorted": False}
        for election, gap in zip(ELECTIONS, gaps)
    ]
    return {"replaces": replaces, "tallies": tallies}


def timed(what, work):
    start = time.monotonic()
    result = work()
    print(f"{what}: {time.monotonic() - start:.2f} s")
    return result


def check_full_site(booths):
    # Each of the first booth's boxes has a gap that's the opposite of every neighbor's.
    gaps = [2, -2] * 10

    def close(index):
        path, (first, second) = booths[index]
        call(first, f"{path}/revisions", sheet(0, [-gap if index else gap for gap in gaps]))
        call(second, f"{path}/revisions/1/confirmation", {})
        assert call(first, f"{path}/report")["status"] == "mismatch"

    with ThreadPoolExecutor(32) as pool:
        timed("every booth closes", lambda: list(pool.map(close, range(BOOTHS))))

    report = timed("the largest report", lambda: call(ADMIN, f"{booths[0][0]}/report"))
    assert len(report["explanations"]) == 10 * 10 + len(ELECTIONS) * (BOOTHS - 1)
    assert report["recount_first"] == {"election": ELECTIONS[0], "pile": "found"}


def check_longest_history(path, token):
    for latest in range(1, MAX_REVISIONS):
        call(token, f"{path}/revisions", sheet(latest, [latest] * 20))
    refusal = call(token, f"{path}/revisions", sheet(MAX_REVISIONS, [0] * 20), status=409)
    assert refusal["code"] == "too_many_revisions"

    page = timed("the largest page", lambda: call(ADMIN, f"{path}/revisions"))
    revisions = page["items"]
    while page.get("next"):
        page = call(ADMIN, f"{path}/revisions?after={page['next']}")
        revisions += page["items"]
    assert [each["number"] for each in revisions] == list(range(1, MAX_REVISIONS + 1))
    assert all(each["tallies"][19]["box_gap"] == each["number"] - 1 for each in revisions[1:])


def check_colleague_can_correct(path, tokens):
    """The first official has entered all the revisions that they may, and the last is wrong."""
    first, second = tokens
    corrected = sheet(MAX_REVISIONS, [0] * 20)
    for tally in corrected["tallies"]:
        tally["is_sorted"] = True
    number = call(second, f"{path}/revisions", corrected)["number"]
    call(first, f"{path}/revisions/{number}/confirmation", {})
    assert call(second, f"{path}/report")["status"] == "accounted_for"


def main():
    with open("server.log", "w") as log:
        settings = {**os.environ, "ADMIN_TOKEN": ADMIN}
        server = subprocess.Popen([os.environ["PROGRAM"]], env=settings, stderr=log)
    try:
        wait_until_up(server)
        site = call(ADMIN, "/sites", {"name": "Escuela Juárez"})["id"]
        booths = [add_booth(site, number) for number in range(BOOTHS)]
        check_full_site(booths)
        path, tokens = booths[-1]
        timed("the longest history", lambda: check_longest_history(path, tokens[0]))
        check_colleague_can_correct(path, tokens)
    finally:
        server.terminate()
        server.wait()


main()
