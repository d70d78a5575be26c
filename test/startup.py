#!/usr/bin/env python3
"""However her startup file asks, only she answers. It runs once, and then so does the restoration."""
import itertools
import os
from desk import Terminal, Tmux, processes, read, record, wait_for, wait_until, write

questions = [
    "printf 'Go? '; read -r answer",
    "read -e -p 'Go? ' answer",  # This looks just like the shell's own prompt.
    "read -s -p 'Go? ' answer < /dev/tty",
    "printf 'Go? '; answer=$(dash -c 'read line; echo $line')",
]

# What the file does besides, and when it asks. Each has `prompted` run before every prompt.
files = [
    "ask; PROMPT_COMMAND=prompted",
    "set -u; export PROMPT_COMMAND='prompted;'; ask; return; exit",
    "ask; readonly PROMPT_COMMAND=prompted",
    "PROMPT_COMMAND='[ -e ~/answers ] || ask; prompted # a comment'",
    "PROMPT_COMMAND=(prompted '[ -e ~/answers ] || ask')",
]


def lines(name):
    with open(name, "a+") as file:
        file.seek(0)
        return file.read().splitlines()


tmux = Tmux()
before = Terminal()
before.run("sleep 700 &")
wait_for(before.pid, "sleep")
before.start("cat", "cat")
record(before, safe=["cat", "sleep"])
tmux.keep_running()

for question, file in itertools.product(questions, files):
    print(question, "|", file, flush=True)
    write(".bashrc", f"""
        echo started >> ~/starts
        declare GREETING=hello
        ask() {{ {question}; echo "$answer" >> ~/answers; }}
        prompted() {{ echo prompted >> ~/prompts; }}
        {file}
    """)
    [window] = tmux.open()
    window.wait_to_show("Go?")
    assert not os.path.exists("answers"), lines("answers")
    assert not {"cat", "sleep"} & {name for _, name, _ in processes(window.pid)}

    window.type("mine")
    [cat], [sleep] = wait_for(window.pid, "cat"), wait_for(window.pid, "sleep")
    assert b"forty" not in read(cat, "environ").replace(os.getcwd().encode(), b"")
    window.press("C-z")
    wait_for(window.pid, "cat", state="T")
    window.type("fg")
    assert wait_for(window.pid, "cat") == [cat]

    # Once that command has ended, she has an ordinary prompt, which restores nothing again.
    window.press("C-d")
    wait_until(lambda: len(processes(window.pid)) == 2, "cat to end")
    window.press(": > ~/prompts", "Enter", "echo $GREETING $(cat ~/prompts)", "Enter")
    window.wait_to_show("hello prompted")
    assert wait_for(window.pid, "sleep") == [sleep]
    assert lines("answers") == ["mine"] and lines("starts") == ["started"]
    assert "bash:" not in window.screen(), window.screen()

    os.remove("answers")
    os.remove("starts")
    tmux.ask("kill-session", "-t", window.pane)
