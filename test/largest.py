#!/usr/bin/env python3
"""Runs the built server on the largest site that it allows, with many booths writing at once."""
import time
from concurrent.futures import ThreadPoolExecutor

from harness import ADMIN, call, running_server

ELECTIONS = [f"{i:_>40}" for i in range(20)]
BOOTHS = 100
MAX_REVISIONS = 1000
MAX_RECOUNTS = 1000
PILES = ["received", "handed_out", "canceled", "found"]


def add_booth(site, number):
    """Returns the booth's path, and its two officials' tokens."""
    name = f"{number:é>100}"
    booth = call(ADMIN, "/booths", {"site_id": site, "name": name, "elections": ELECTIONS})["id"]
    official = {"name": name, "role": "official", "booth_id": booth}
    ids = [call(ADMIN, "/accounts", official)["id"] for _ in range(2)]
    return f"/booths/{booth}", [call(ADMIN, f"/accounts/{id}/token", {})["token"] for id in ids]


def sheet(replaces, gaps, is_sorted=False):
    totals = {"received": 999_999, "handed_out": 876_543, "canceled": 123_456}
    tallies = [
        {"election": election, "totals": {**totals, "found": 876_543 + gap}, "is_sorted": is_sorted}
        for election, gap in zip(ELECTIONS, gaps)
    ]
    return {"replaces": replaces, "tallies": tallies}


def recounts_of(revision, piles):
    """Returns a recount that agrees with the total, for those piles of every election."""
    return [
        {"election": tally["election"], "pile": pile, "count": tally["totals"][pile]}
        for tally in revision["tallies"]
        for pile in piles
    ]


def every_item(path):
    page = timed(f"the largest page of {path}", lambda: call(ADMIN, path))
    items = page["items"]
    while page.get("next"):
        page = call(ADMIN, f"{path}?after={page['next']}")
        items += page["items"]
    return items


def timed(what, work):
    start = time.monotonic()
    result = work()
    print(f"{what}: {time.monotonic() - start:.2f} s")
    return result


def check_full_site(booths):
    # Each of the first booth's boxes has a gap that's the opposite of every neighbor's.
    gaps = [2, -2] * 10

    def enter(index):
        path, (first, second) = booths[index]
        call(first, f"{path}/revisions", sheet(0, [-gap if index else gap for gap in gaps]))
        call(second, f"{path}/revisions/1/confirmation", {})
        assert call(first, f"{path}/report")["status"] == "mismatch"

    with ThreadPoolExecutor(32) as pool:
        timed("every booth enters", lambda: list(pool.map(enter, range(BOOTHS))))

    report = timed("the largest report", lambda: call(ADMIN, f"{booths[0][0]}/report"))
    assert len(report["explanations"]) == 10 * 10 + len(ELECTIONS) * (BOOTHS - 1)
    assert report["recount_first"] == {"election": ELECTIONS[0], "pile": "found"}


def check_all_close(booths):
    def close(booth):
        path, (first, second) = booth
        revision = call(first, f"{path}/revisions", sheet(1, [-1] + [0] * 19, is_sorted=True))
        call(second, f"{path}/revisions/2/confirmation", {})
        for recount in recounts_of(revision, PILES)[:4]:
            call(first, f"{path}/revisions/2/recounts", recount)
        call(second, f"{path}/revisions/2/closure", {})
        assert call(first, f"{path}/report")["status"] == "closed_with_gap"

    with ThreadPoolExecutor(32) as pool:
        timed("every booth closes", lambda: list(pool.map(close, booths)))


def check_most_recounts(path, tokens):
    """Both officials recount at once, and the first makes all the recounts that they may."""
    recounts = recounts_of(sheet(0, [0] * 20), PILES)  # They bear out the totals that balance.

    def send(token, how_many):
        for i in range(how_many):
            call(token, f"{path}/revisions/1/recounts", recounts[i % len(recounts)])

    with ThreadPoolExecutor(2) as pool:
        list(pool.map(send, tokens, [MAX_RECOUNTS, MAX_RECOUNTS - 20]))
    refusal = call(tokens[0], f"{path}/revisions/1/recounts", recounts[0], status=409)
    assert refusal["code"] == "too_many_recounts"
    assert len(every_item(f"{path}/recounts")) == 2 * MAX_RECOUNTS - 20


def check_longest_history(path, token):
    for latest in range(1, MAX_REVISIONS):
        call(token, f"{path}/revisions", sheet(latest, [latest] * 20))
    refusal = call(token, f"{path}/revisions", sheet(MAX_REVISIONS, [0] * 20), status=409)
    assert refusal["code"] == "too_many_revisions"

    revisions = every_item(f"{path}/revisions")
    assert [each["number"] for each in revisions] == list(range(1, MAX_REVISIONS + 1))
    assert all(each["tallies"][19]["box_gap"] == each["number"] - 1 for each in revisions[1:])


def check_colleague_can_correct(path, tokens):
    """The first official has entered all the revisions that they may, and the last is wrong."""
    first, second = tokens
    corrected = sheet(MAX_REVISIONS, [0] * 20, is_sorted=True)
    number = call(second, f"{path}/revisions", corrected)["number"]
    call(first, f"{path}/revisions/{number}/confirmation", {})
    assert call(second, f"{path}/report")["status"] == "accounted_for"


def check_oldest_recounts_stand(path, tokens):
    """Only `found` has changed since revision 1, so the other piles' recounts still stand."""
    first, second = tokens
    revision = call(second, f"{path}/revisions", sheet(MAX_REVISIONS + 1, [-1] * 20, is_sorted=True))
    latest = f"{path}/revisions/{revision['number']}"
    call(first, f"{latest}/confirmation", {})
    for recount in recounts_of(revision, ["found"]):
        call(second, f"{latest}/recounts", recount)
    timed("the slowest closure", lambda: call(first, f"{latest}/closure", {}))
    report = timed("the report with the oldest recounts", lambda: call(ADMIN, f"{path}/report"))
    assert report["status"] == "closed_with_gap" and len(report["settled"]) == 20 * len(PILES)


def check_most_missing():
    """Every paper of every election is missing, at a full site of its own."""
    site = call(ADMIN, "/sites", {"name": "Escuela Hidalgo"})["id"]
    totals = {"received": 999_999, "handed_out": 999_999, "canceled": 0, "found": 0}
    tallies = [{"election": each, "totals": totals, "is_sorted": True} for each in ELECTIONS]
    booths = [add_booth(site, number) for number in range(BOOTHS)]
    for path, (first, second) in booths:
        call(first, f"{path}/revisions", {"replaces": 0, "tallies": tallies})
        call(second, f"{path}/revisions/1/confirmation", {})

    olga = call(ADMIN, "/accounts", {"name": "Olga", "role": "observer"})["id"]
    token = call(ADMIN, f"/accounts/{olga}/token", {})["token"]
    start = time.monotonic()
    overview = timed("the overview of a full site", lambda: call(token, f"/sites/{site}/overview"))
    assert time.monotonic() - start < 1
    assert [f"/booths/{each['id']}" for each in overview["booths"]] == [path for path, _ in booths]
    assert all((each["missing"], each["extra"]) == (19_999_980, 0) for each in overview["booths"])
    assert (overview["missing"], overview["extra"]) == (1_999_998_000, 0)


def check_all_closed(site):
    """All the booths but the last lost one paper, and that one lost one for each election."""
    overview = timed("the overview with recounts", lambda: call(ADMIN, f"/sites/{site}/overview"))
    assert [each["status"] for each in overview["booths"]] == ["closed_with_gap"] * BOOTHS
    assert (overview["missing"], overview["extra"]) == (BOOTHS - 1 + len(ELECTIONS), 0)


def main():
    with running_server():
        site = call(ADMIN, "/sites", {"name": "Escuela Juárez"})["id"]
        booths = [add_booth(site, number) for number in range(BOOTHS)]
        check_full_site(booths)
        check_all_close(booths[:-1])
        path, tokens = booths[-1]
        timed("the most recounts", lambda: check_most_recounts(path, tokens))
        timed("the longest history", lambda: check_longest_history(path, tokens[0]))
        check_colleague_can_correct(path, tokens)
        check_oldest_recounts_stand(path, tokens)
        check_all_closed(site)
        check_most_missing()


main()
