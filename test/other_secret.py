#!/usr/bin/env python3
"""A command is only enabled if this tool was started with the secrets that it had."""
import os
import subprocess
from desk import ENVIRONMENT, Terminal, expect, record, write

PRODUCTION, STAGING = "postgres://u:prodpass@prod/db", "postgres://u:stagepass@stage/db"
write("log", "line\n")
production, staging, reader = Terminal(), Terminal(), Terminal()
production.start(f"export DB_URL={PRODUCTION}; tail -f log", "tail")
staging.start(f"export DB_URL={STAGING}; tail -f log", "tail")
reader.start("export HF_TOKEN=hf_abcdefghij; less -d log", "less")

plan = record(production, staging, reader, safe=["less", "tail"], DB_URL=PRODUCTION)
first, second, third = plan.split("# was shell")[1:]
expect(first, '\n  (: "${DB_URL?}" && exec tail -f log)\n')
expect(second, "REVIEW: Its DB_URL is left out", '\n  # (: "${DB_URL?}" && exec tail -f log)\n')
expect(
    third,
    "REVIEW: Its HF_TOKEN is left out",
    '\n  # (: "${HF_TOKEN?}" && unset -v DB_URL && exec less -d log)\n',
)
assert not any(value in plan for value in ["prodpass", "stagepass", "hf_abcdefghij"]), plan

command = [os.environ["PROGRAM"], *(str(each.pid) for each in [production, staging, reader])]
run = subprocess.run(command, env={**ENVIRONMENT, "DB_URL": PRODUCTION}, capture_output=True)
assert run.stderr.endswith(b"to review: 2\n"), run.stderr

# A secret whose name can't be exported is left out too.
odd = Terminal()
odd.start("env api-key=hush-0 sleep 700", "sleep")
expect(record(odd, safe=["sleep"]), "REVIEW: Its api-key is left out", "\n  # (exec sleep 700)\n")
expect(record(odd, safe=["sleep"], **{"api-key": "hush-0"}), "\n  (exec sleep 700)\n")
