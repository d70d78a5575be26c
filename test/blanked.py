#!/usr/bin/env python3
"""A command that has blanked one of its arguments is left for review."""
import os
import shutil
import socket
import sys
from desk import ENVIRONMENT, Terminal, expect, record, write

if not shutil.which("curl", path=ENVIRONMENT["PATH"]):
    write(os.environ["SKIP_FILE"], "curl isn't installed")
    sys.exit()

server = socket.create_server(("127.0.0.1", 0))
server.settimeout(40)
address = f"http://127.0.0.1:{server.getsockname()[1]}/"
fetching, following = Terminal(), Terminal()
fetching.start(f"curl -u ada:hunter22 {address}", "curl")
connection = server.accept()  # It's never answered.
write("log", "")
following.start("tail -f log '' ' '", "tail")

expect(
    record(fetching, following, safe=["curl", "tail"]),
    "# REVIEW: An argument is only spaces",
    f"\n  # (exec curl -u '{' ' * len('ada:hunter22')}' {address})\n",
    "\n  (exec tail -f log '' ' ')\n",
)
