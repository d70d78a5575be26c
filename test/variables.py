#!/usr/bin/env python3
"""Secrets stay out of the plan."""
from desk import Terminal, expect, record

careless = Terminal(OLD_TOKEN="hush-1")
careless.run("export LAB=hush-2 DB=postgres://ada:hush-3@db")
careless.start("""dash -c 'sleep 700; :' "-t$OLD_TOKEN" $LAB $DB""", "sleep")

plan = record(careless, safe=["dash"], options=["--secret", "LAB"])
assert "hush" not in plan, plan
expect(plan, "held the secret in LAB", "  # (exec dash -c 'sleep 700; :' '-t<OLD_TOKEN>' '<LAB>' '<DB>')")
