#!/usr/bin/env python3
"""Runs README.md's examples in order, and expects them to print just the lines that it shows."""
import os
import secrets
import subprocess
from pathlib import Path

page = (Path(__file__).resolve().parent.parent / "README.md").read_text()
lines = [line[4:] for line in page.splitlines() if line.startswith("    ")]

# The built program stands in for `stet run`, on this script's own port.
examples = lines[lines.index("stet run &") + 1 :]
address = f"127.0.0.1:{os.environ['PORT']}"
wait_until_up = f"curl -s -o /dev/null --retry 30 --retry-delay 1 --retry-connrefused {address}/healthz"
script = "\n".join([wait_until_up, *examples]).replace("127.0.0.1:8080", address)

settings = {**os.environ, "ADMIN_TOKEN": secrets.token_hex(16)}
with subprocess.Popen([os.environ["PROGRAM"]], env=settings) as server:
    try:
        output = subprocess.check_output(["bash", "-ec", script], env=settings, text=True, timeout=120)
    finally:
        server.terminate()

printed = [line for line in output.splitlines() if line]
shown = [line[2:] for line in examples if line.startswith("# ")]
assert printed == shown, "The examples printed:\n" + "\n".join(printed)
