#!/usr/bin/env python3
"""Changed variables come back, and secrets stay out of the plan."""
from desk import HOME, Terminal, expect, processes, record, variables, wait_for, write

before = Terminal(GONE="1")
before.run(r"export VENV=/opt/venv ODD=$'a\n\xff\'$(x)' API_KEY=hush-0")
[background] = before.start("SEED=4 env -u GONE sleep 700 &", "sleep")
[foreground] = before.start("cat", "cat")
idle, nested, wanderer = Terminal(), Terminal(), Terminal()
nested.run("IN_NIX_SHELL=pure bash --norc")
wanderer.start("env -C / sleep 701", "sleep")

plan = record(before, idle, nested, wanderer, safe=["sleep", "cat"], API_KEY="hush-0")
assert "hush" not in plan, plan
expect(
    plan,
    "\n  export VENV=/opt/venv\n",
    "# Left out, as it may be secret: API_KEY\n",
    "# Changes to its environment couldn't be seen.\n}",
    "\n  export IN_NIX_SHELL=pure\n",
    f"# REVIEW: It started in {HOME} and is now in /. Either it changed folder, or a rename or a link "
    "changed where that name leads.\n  # (unset -v API_KEY && exec sleep 701)\n",
)

after = Terminal(GONE="1", API_KEY="hush-0")
names = ["VENV", "ODD", "SEED", "GONE", "API_KEY"]
assert variables(after.start(". ./plan.sh 1", "cat")[0], *names) == variables(foreground, *names)
assert variables(wait_for(after.pid, "sleep")[0], *names) == variables(background, *names)

# Without the secret, the commands that had it don't start.
without = Terminal()
without.run(". ./plan.sh 1; wait")
assert b"API_KEY" in without.output and len(processes(without.pid)) == 1, without.output

# An inner shell's variables come back even though an older job didn't have them.
layered = Terminal()
layered.start("sleep 700 &", "sleep")
layered.run("IN_NIX_SHELL=pure bash --norc")
expect(record(layered, safe=["sleep"]), "\n  export IN_NIX_SHELL=pure\n")

careless = Terminal(OLD_TOKEN="hush-1")
careless.run("export LAB=hush-2 DB=postgres://ada:hush-3@db")
careless.start("""dash -c 'sleep 700; :' "-t$OLD_TOKEN" $LAB $DB""", "sleep")

plan = record(careless, safe=["dash"], options=["--secret", "LAB"])
assert "hush" not in plan, plan
expect(
    plan,
    "held the secret in LAB",
    "&& exec dash -c 'sleep 700; :' '-t<OLD_TOKEN>' '<LAB>' '<DB>')",
)
assert "\n  (" not in plan, plan

# A secret is hidden even where the command's own environment doesn't show that it is one.
stripped = Terminal()
stripped.start("env -i /bin/dash -c 'sleep 700; :' hush-0", "sleep")
plan = record(stripped, before)
assert "hush" not in plan and "'<API_KEY>'" in plan, plan

# Without quotes, the shell spreads a passphrase over several arguments.
unquoted = Terminal()
unquoted.run("export PASSPHRASE='correct  horse battery'")
unquoted.start("dash -c 'sleep 700; :' -p $PASSPHRASE", "sleep")
plan = record(unquoted, safe=["dash"])
assert "horse" not in plan and "\n  (" not in plan, plan
expect(plan, "held the secret in PASSPHRASE", "-p '<PASSPHRASE>')")

# A helper, a stray and a log may all be named after a secret.
named = Terminal()
named.run("export KEY=hush-4; cp /bin/sleep $KEY; (./$KEY 700 &)")
named.start("dash -c './$KEY 700; :' > $KEY.log", "hush-4", 2)
plan = record(named, safe=["dash"])
assert "hush" not in plan, plan
expect(plan, "so not restarted: '<KEY>'\n", "aren't restarted: '<KEY>'\n", "/<KEY>.log')\n")

# A command may set a secret variable for a helper, or, like docker and sudo, for one out of sight.
passing = Terminal()
passing.run("timeout 700 env API_KEY=hush-5 sleep 700 &")
passing.run("dash -c 'TOKEN=hush-6 sleep 700; :' &")
passing.start("dash -c 'sleep 700; :' run -e DB_PASSWORD=hush-7 -e lab=hush-8", "sleep", 3)
plan = record(passing, safe=["timeout", "dash"], options=["--secret", "lab"])
assert "hush" not in plan and "\n  (" not in plan, plan
expect(
    plan,
    "env 'API_KEY=<API_KEY>' sleep",
    "'TOKEN=<TOKEN> sleep 700; :'",
    "-e 'DB_PASSWORD=<DB_PASSWORD>' -e 'lab=<lab>')",
)

# She can say that a name isn't secret, which doesn't reveal any other secret inside it.
write("Makefile", "all:\n\t@sleep 700\n")
making = Terminal()
making.run("export API_KEY=abcdef123456 SORT_KEY=by-abcdef123456")
making.start("make MAX_TOKENS=100000", "sleep")
exempt = ["--not-secret", "MAX_TOKENS", "--not-secret", "SORT_KEY"]
plan = record(making, safe=["make"], options=exempt, API_KEY="abcdef123456")
assert "abcdef123456" not in plan, plan
expect(plan, "exec make MAX_TOKENS=100000)\n", "# Left out, as it may be secret: SORT_KEY\n")

counting = Terminal()
counting.start("SORT_KEY=by-date dash -c 'sleep 700; :' MAX_TOKENS=100000", "sleep")
expect(
    record(counting, safe=["dash"], options=exempt),
    "\n  export SORT_KEY=by-date\n",
    "\n  (exec dash -c 'sleep 700; :' MAX_TOKENS=100000)\n",
)
