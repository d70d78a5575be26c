"""Helpers for the tests: real shells on pseudo-terminals, and the built program."""
import atexit
import glob
import os
import pty
import shutil
import signal
import subprocess
import sys
import tempfile
import threading
import time

HOME = os.path.realpath(".")
ENVIRONMENT = {"HOME": HOME, "PATH": f"{HOME}/bin:/usr/bin:/bin", "TERM": "dumb", "LANG": "C.UTF-8"}


def contents(path):
    with open(path, "rb") as file:
        return file.read()


def read(pid, file):
    return contents(f"/proc/{pid}/{file}")


def arguments(pid):
    return read(pid, "cmdline").split(b"\0")[:-1]


def variables(pid, *names):
    """Returns the value that a process started with for each name, or None."""
    entries = os.fsdecode(read(pid, "environ")).split("\0")[:-1]
    found = dict(entry.split("=", 1) for entry in entries)
    return [found.get(name) for name in names]


def processes(session):
    """Returns the number, name and state of each live process in a session."""
    found = []
    for pid in sorted(int(name) for name in os.listdir("/proc") if name.isdigit()):
        try:
            name, _, rest = read(pid, "stat").partition(b" (")[2].rpartition(b")")
        except OSError:
            continue  # It has just ended.
        fields = rest.decode().split()
        if int(fields[3]) == session and fields[0] not in "ZX":
            found.append((pid, os.fsdecode(name), fields[0]))
    return found


def wait_until(condition, what):
    deadline = time.monotonic() + 40
    while not (result := condition()):
        assert time.monotonic() < deadline, f"gave up waiting for {what}"
        time.sleep(0.02)
    return result


def wait_for(session, name, count=1, state="S"):
    """Waits until `count` processes with this name have settled, and returns their numbers."""

    def settled():
        pids = [pid for pid, *rest in processes(session) if rest == [name, state]]
        return len(pids) == count and pids

    return wait_until(settled, f"{count} of {name} in session {session}")


def end_session(session):
    for pid, _, _ in processes(session):
        try:
            os.kill(pid, signal.SIGKILL)
        except ProcessLookupError:
            pass


class Shell:
    """A terminal or a tmux window. Each has a `pid`, and can `type` a line or `press` a key."""

    def start(self, line, name, count=1):
        """Types a line, and waits for the processes that it starts."""
        self.type(line)
        return wait_for(self.pid, name, count)

    def at_prompt(self, *names):
        """Returns the prompt's value for each name, as a cat shows it. The cat is left running."""
        return variables(self.start("/bin/cat", "cat")[0], *names)

    def at_restored_prompt(self, *names, plan="plan.sh"):
        """Does the same, once it has restored a plan's first terminal here."""
        return variables(self.start(f". ~/{plan} 1; /bin/cat", "cat")[0], *names)


class Terminal(Shell):
    def __init__(self, folder=HOME, shell=("bash", "--norc"), **variables):
        self.output = b""
        os.makedirs(folder, exist_ok=True)
        self.master, slave = pty.openpty()
        self.pid = subprocess.Popen(
            ["setsid", "--ctty", "env", "--default-signal", *shell],
            cwd=folder,
            env={**ENVIRONMENT, "HISTFILE": "/dev/null", **variables},
            stdin=slave,
            stdout=slave,
            stderr=slave,
        ).pid
        os.close(slave)
        atexit.register(end_session, self.pid)
        threading.Thread(target=self.drain, daemon=True).start()
        self.run(":")

    def drain(self):
        try:
            while chunk := os.read(self.master, 65536):
                self.output += chunk
        except OSError:
            pass  # The terminal has closed.

    def type(self, line):
        os.write(self.master, os.fsencode(line) + b"\n")

    def press(self, key):
        """Takes a control key by tmux's name for it."""
        os.write(self.master, {"C-c": b"\x03", "C-z": b"\x1a"}[key])

    def run(self, line):
        """Types a line, and waits for the shell to finish it."""
        before = self.output.count(b"done.")
        self.type(f"{line}\necho done''.")
        wait_until(lambda: self.output.count(b"done.") > before, line)


class Tmux:
    """A tmux server of the test's own. The test is skipped if there's no tmux."""

    def __init__(self):
        if not shutil.which("tmux", path=ENVIRONMENT["PATH"]):
            write(os.environ["SKIP_FILE"], "tmux isn't installed")
            sys.exit()
        sockets = tempfile.mkdtemp()  # A socket's path has to be short.
        self.environment = {
            **ENVIRONMENT, "TMUX_TMPDIR": sockets, "SHELL": "/bin/bash", "HISTFILE": "/dev/null"
        }
        atexit.register(shutil.rmtree, sockets)
        atexit.register(subprocess.run, ["tmux", "kill-server"], env=self.environment)

    def ask(self, *command):
        return subprocess.check_output(["tmux", *command], env=self.environment, text=True)

    def keep_running(self):
        """Keeps the server once its last session has closed, so that no plan meets it as it exits."""
        self.ask("start-server", ";", "set-option", "-g", "exit-empty", "off")

    def open(self, plan="plan.sh"):
        """Runs a plan, and returns its windows."""
        command = ["bash", plan]
        subprocess.run(command, env=self.environment, check=True, stdout=subprocess.DEVNULL, timeout=60)
        windows = self.windows()
        for window in windows:
            atexit.register(end_session, window.pid)
        return windows

    def reboot(self, *terminals, plan="plan.sh"):
        """Closes these terminals and every window, and then opens the plan."""
        for shell in [*terminals, *(self.windows() if self.sessions() else [])]:
            end_session(shell.pid)
        wait_until(lambda: not self.sessions(), "the windows to close")
        return self.open(plan)

    def sessions(self):
        """Returns their names, and none if there's no server."""
        command = ["tmux", "list-sessions", "-F", "#S"]
        return subprocess.run(command, env=self.environment, capture_output=True, text=True).stdout.split()

    def names(self, session):
        return self.ask("list-windows", "-t", f"={session}", "-F", "#W").split("\n")[:-1]

    def windows(self):
        lines = self.ask("list-panes", "-a", "-F", "#{session_name} #{pane_id} #{pane_pid}")
        return [Window(self, *line.split()) for line in lines.splitlines()]


class Window(Shell):
    def __init__(self, tmux, session, pane, pid):
        self.tmux, self.session, self.pane, self.pid = tmux, session, pane, int(pid)

    def type(self, line):
        self.press(line, "Enter")

    def press(self, *keys):
        self.tmux.ask("send-keys", "-t", self.pane, *keys)

    def screen(self):
        return self.tmux.ask("capture-pane", "-p", "-J", "-t", self.pane)

    def wait_to_show(self, text):
        wait_until(lambda: text in self.screen(), f"{text!r} in window {self.pane}")


def write(path, text, mode=0o644):
    os.makedirs(os.path.dirname(path) or ".", exist_ok=True)
    with open(path, "wb") as file:
        file.write(os.fsencode(text))
    os.chmod(path, mode)


def install():
    """Puts forty on the terminals' PATH."""
    os.makedirs("bin", exist_ok=True)
    os.symlink(os.environ["PROGRAM"], "bin/forty")


def forty(*arguments):
    """Runs the tool in no terminal."""
    command = [os.environ["PROGRAM"], *map(str, arguments)]
    return subprocess.run(
        command, env=ENVIRONMENT, capture_output=True, text=True, start_new_session=True
    )


def stored_notes():
    return glob.glob(f"{glob.escape(HOME)}/.local/state/forty/*")


def stored_note(terminal):
    """Returns what's in its note's file, after checking that nobody else can read that."""
    [path] = [each for each in stored_notes() if each.split("-")[-2] == str(terminal.pid)]
    assert os.stat(path).st_mode & 0o077 == 0 and os.stat(os.path.dirname(path)).st_mode & 0o077 == 0
    return contents(path)


def record(*terminals, safe=(), options=(), **variables):
    """Returns the plan, and also writes it to plan.sh. The tool is started with these variables."""
    write(".config/forty/safe", "\n".join(safe))
    pids = [str(terminal.pid) for terminal in terminals]
    command = [os.environ["PROGRAM"], *options, *pids]
    plan = subprocess.check_output(command, env={**ENVIRONMENT, **variables})
    write("plan.sh", plan)
    subprocess.check_call(["bash", "-n", "plan.sh"])
    return plan.decode()


def expect(plan, *parts):
    for part in parts:
        assert part in plan, f"expected {part!r} in:\n{plan}"
