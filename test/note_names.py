#!/usr/bin/env python3
"""What she tells a note by --secret and --not-secret lasts until she says otherwise."""
from desk import Terminal, expect, forty, install, record, stored_notes


def stored(terminal):
    [path] = [each for each in stored_notes() if each.split("-")[-2] == str(terminal.pid)]
    with open(path, "rb") as file:
        return file.read()


install()
site = Terminal("sim")
site.run("export SITE=hunter2222; forty note --secret SITE one; forty note two")
assert b"hunter2222" not in stored(site) and "hunter2222" not in record(site)
site.run("forty note --not-secret SITE three")
expect(record(site), "export SITE=hunter2222\n")

tokens = Terminal("sim")
tokens.run("forty note --not-secret MAX_TOKENS rerun with MAX_TOKENS=200000; forty note; forty note")
expect(forty("notes").stdout, "\trerun with MAX_TOKENS=200000\n")
assert "200000" not in record(tokens)
expect(record(tokens, options=["--not-secret", "MAX_TOKENS"]), "rerun with MAX_TOKENS=200000\n")
