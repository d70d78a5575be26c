#!/usr/bin/env python3
"""A secret's value stays out of the plan, wherever it turns up."""
from desk import Terminal, expect, record, write

careless = Terminal(OLD_TOKEN="hush-1")
careless.run("export LAB=hush-2 DB=postgres://ada:hush-3@db")
careless.start("""dash -c 'sleep 700; :' "-t$OLD_TOKEN" $LAB $DB""", "sleep")

plan = record(careless, safe=["dash"], options=["--secret", "LAB"])
assert "hush" not in plan, plan
expect(
    plan,
    "held the secret in LAB",
    "&& exec dash -c 'sleep 700; :' '-t<OLD_TOKEN>' '<LAB>' '<DB>')",
)
assert "\n  (" not in plan, plan

# A secret is hidden even where the command's own environment doesn't show that it is one.
stripped, keyed = Terminal(), Terminal()
keyed.start("export API_KEY=hush-0; cat", "cat")
stripped.start("env -i /bin/dash -c 'sleep 700; :' hush-0", "sleep")
plan = record(stripped, keyed)
assert "hush" not in plan and "'<API_KEY>'" in plan, plan

# Without quotes, the shell spreads a passphrase over several arguments.
unquoted = Terminal()
unquoted.run("export PASSPHRASE='correct  horse battery'")
unquoted.start("dash -c 'sleep 700; :' -p $PASSPHRASE", "sleep")
plan = record(unquoted, safe=["dash"])
assert "horse" not in plan and "\n  (" not in plan, plan
expect(plan, "held the secret in PASSPHRASE", "-p '<PASSPHRASE>')")

# A helper, a stray and a log may all be named after a secret.
named = Terminal()
named.run("export KEY=hush-4; cp /bin/sleep $KEY; (./$KEY 700 &)")
named.start("dash -c './$KEY 700; :' > $KEY.log", "hush-4", 2)
plan = record(named, safe=["dash"])
assert "hush" not in plan, plan
expect(plan, "so not restarted: '<KEY>'\n", "aren't restarted: '<KEY>'\n", "/<KEY>.log')\n")

# A command may set a secret variable for a helper, or, like docker and sudo, for one out of sight.
passing = Terminal()
passing.run("timeout 700 env API_KEY=hush-5 sleep 700 &")
passing.run("dash -c 'TOKEN=hush-6 sleep 700; :' &")
passing.start("dash -c 'sleep 700; :' run -e DB_PASSWORD=hush-7 -e lab=hush-8", "sleep", 3)
plan = record(passing, safe=["timeout", "dash"], options=["--secret", "lab"])
assert "hush" not in plan and "\n  (" not in plan, plan
expect(
    plan,
    "env 'API_KEY=<API_KEY>' sleep",
    "'TOKEN=<TOKEN> sleep 700; :'",
    "-e 'DB_PASSWORD=<DB_PASSWORD>' -e 'lab=<lab>')",
)

# She can say that a name isn't secret, which doesn't reveal any other secret inside it.
write("Makefile", "all:\n\t@sleep 700\n")
making = Terminal()
making.run("export API_KEY=abcdef123456 SORT_KEY=by-abcdef123456")
making.start("make MAX_TOKENS=100000", "sleep")
exempt = ["--not-secret", "MAX_TOKENS", "--not-secret", "SORT_KEY"]
plan = record(making, safe=["make"], options=exempt, API_KEY="abcdef123456")
assert "abcdef123456" not in plan, plan
expect(plan, "exec make MAX_TOKENS=100000)\n", "# Left out, as it may be secret: SORT_KEY\n")

counting = Terminal()
counting.start("SORT_KEY=by-date dash -c 'sleep 700; :' MAX_TOKENS=100000", "sleep")
expect(
    record(counting, safe=["dash"], options=exempt),
    "\n  export SORT_KEY=by-date\n",
    "\n  (exec dash -c 'sleep 700; :' MAX_TOKENS=100000)\n",
)
