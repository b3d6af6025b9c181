#!/usr/bin/env python3
"""Backs up the built server's database, and restores it, by the commands in README.md."""
import subprocess

from harness import ADMIN, call, readme_blocks, running_server, send

BACK_UP, RESTORE = readme_blocks("Backing up and restoring", "sh")
issued = []


def run(commands):
    subprocess.run(["sh", "-c", commands], check=True, stdout=subprocess.DEVNULL)


def empty_the_database():
    """This stands in for creating a new one, which a test's role may not do."""
    run('psql -X -q -c "drop owned by current_user" "$DATABASE_URL" 2> drop.log')


def new_token(account):
    issued.append(call(ADMIN, f"/accounts/{account}/token", {})["token"])
    return issued[-1]


def working_tokens():
    """Those of all that were ever issued which don't get 401."""
    return [token for token in issued if send(token, "/me").status != 401]


def add_account(name, role, **more):
    """Returns its id and its token."""
    account = call(ADMIN, "/accounts", {"name": name, "role": role, **more})["id"]
    return account, new_token(account)


def hold_an_evening(ana, beto):
    """The booth is closed with a paper gone, which then turns up."""

    def revise(number, found):
        totals = {"received": 750, "handed_out": 412, "canceled": 338}
        tallies = [
            {"election": election, "totals": {**totals, "found": count}, "is_sorted": True}
            for election, count in [("president", found), ("senate", 412)]
        ]
        call(ana, "/booths/1/revisions", {"replaces": number - 1, "tallies": tallies})
        call(beto, f"/booths/1/revisions/{number}/confirmation", {})

    def recount(number, pile, count):
        body = {"election": "president", "pile": pile, "count": count}
        call(ana, f"/booths/1/revisions/{number}/recounts", body)

    revise(1, 411)
    recount(1, "found", 411)
    recount(1, "handed_out", 412)
    call(beto, "/booths/1/revisions/1/closure", {})
    revise(2, 412)
    recount(2, "found", 412)


def read_everything():
    paths = ["/accounts", "/sites", "/booths", "/sites/1/overview"]
    paths += [f"/booths/1/{each}" for each in ["report", "revisions", "recounts"]]
    return [call(ADMIN, path) for path in paths]


def add_each_role(name):
    """Returns the new accounts' ids."""
    roles = [("observer", {}), ("official", {"booth_id": 1}), ("staff", {})]
    return [add_account(name, role, **more)[0] for role, more in roles]


def main():
    with running_server():
        call(ADMIN, "/sites", {"name": "Escuela Juárez"})
        call(ADMIN, "/booths", {"site_id": 1, "name": "Básica", "elections": ["president", "senate"]})
        ana_id, ana = add_account("Ana", "official", booth_id=1)
        _, beto = add_account("Beto", "official", booth_id=1)
        hold_an_evening(ana, beto)
        add_each_role("Kept")
        shut_out = add_each_role("Shut out")
        at_backup = read_everything()
        run(BACK_UP)
        assert working_tokens() == issued

        for account in shut_out:
            new_token(account)
        add_each_role("Added later")

    empty_the_database()
    run(RESTORE)
    with running_server():
        working = working_tokens()
        assert not working, f"{len(working)} of {len(issued)} earlier tokens work"
        assert read_everything() == at_backup

        # These accounts get the ids of those that were added later, and not their tokens.
        earlier = len(issued)
        add_each_role("Added again")
        assert call(new_token(ana_id), "/me")["name"] == "Ana"
        assert working_tokens() == issued[earlier:]

    with running_server():
        assert working_tokens() == issued[earlier:]


main()
