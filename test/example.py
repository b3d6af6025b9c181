#!/usr/bin/env python3
"""Runs README.md's evening on the built server, and compares what each part prints last."""
import os
import subprocess

from harness import ADMIN, readme_blocks, running_server

HEADING = "An evening at one booth"
PARTS = readme_blocks(HEADING, "sh")[1:]  # The first starts a server, as `running_server` does.
SHOWN = readme_blocks(HEADING, "text")
DIVIDER = "end of part"


def main():
    script = f"echo {DIVIDER}\n".join(PARTS).replace("127.0.0.1:8080", os.environ["URL"])
    with running_server():
        settings = {**os.environ, "ADMIN_TOKEN": ADMIN}
        output = subprocess.check_output(["sh", "-ec", script], env=settings, encoding="utf-8")

    assert SHOWN and '"code":' not in output, output  # Only a refusal has a code.
    for printed, shown in zip(output.split(f"{DIVIDER}\n"), SHOWN, strict=True):
        assert printed.endswith("}\n" + shown), printed


main()
