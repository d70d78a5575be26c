#!/usr/bin/env python3
"""What she tells a note by --secret and --not-secret lasts until she says otherwise."""
import random
from desk import Terminal, expect, forty, install, record, stored_note

VALUES = {"SITE": b"site-value", "MAX_TOKENS": b"tokens-value"}

install()
site = Terminal("sim")
site.run("export SITE=hunter2222; forty note --secret SITE one; forty note two")
assert b"hunter2222" not in stored_note(site) and "hunter2222" not in record(site)
site.run("forty note --not-secret SITE three")
expect(record(site), "export SITE=hunter2222\n")

tokens = Terminal("sim")
tokens.run("forty note --not-secret MAX_TOKENS rerun with MAX_TOKENS=200000; forty note; forty note")
expect(forty("notes").stdout, "\trerun with MAX_TOKENS=200000\n")
assert "200000" not in record(tokens)
expect(record(tokens, options=["--not-secret", "MAX_TOKENS"]), "rerun with MAX_TOKENS=200000\n")

# Her last word on each name holds, whatever comes between, and after a restoration too.
random.seed(4)
for _ in range(30):
    terminal, is_secret, typed = Terminal(), {}, []
    terminal.run("export SITE=site-value MAX_TOKENS=tokens-value")
    for _ in range(8):
        names = random.sample(list(VALUES), random.choice([0, 0, 1, 2]))
        named = {name: random.random() < 0.5 for name in names}
        options = [f"--{'' if secret else 'not-'}secret={name}" for name, secret in named.items()]
        step = random.choice(["", "text", "''", "--for $$", "--for $$ text", "--clear", "restore"])
        if step == "restore":
            # A recording's options are passed on, but they take back no --secret of the note's.
            terminal.run("forty note")
            record(terminal, options=options)
            terminal = Terminal()
            terminal.run("export SITE=site-value MAX_TOKENS=tokens-value; . ./plan.sh 1")
            named = {name: secret or is_secret.get(name, False) for name, secret in named.items()}
        else:
            terminal.run(f"forty note {' '.join(options)} {step}")
        is_secret = {} if step == "--clear" else {**is_secret, **named}
        typed.append((options, step))

        for name, value in VALUES.items():
            assert not (is_secret.get(name) and value in stored_note(terminal)), (name, typed)
        if random.random() < 0.5:
            terminal.run("forty note")
            for name, value in VALUES.items():
                is_hidden = is_secret.get(name, name == "MAX_TOKENS")
                assert (value not in stored_note(terminal)) == is_hidden, (name, typed)

# The plan renews a note when its foreground command ends. That undoes nothing she has said since.
busy = Terminal()
busy.run("export MAX_TOKENS=tokens-value; forty note --not-secret MAX_TOKENS")
busy.start("tail -f /dev/null", "tail")
record(busy, safe=["tail"], options=["--not-secret", "MAX_TOKENS", "--secret", "SITE"])
after = Terminal()
after.run("export SITE=site-value")
after.start(". ./plan.sh 1", "tail")
assert forty("note", "--for", after.pid, "--secret", "MAX_TOKENS", "--not-secret", "SITE").returncode == 0
after.press("C-c")
after.run(":")
assert b"tokens-value" not in stored_note(after) and b"site-value" in stored_note(after)
