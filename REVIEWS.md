# Reviews

## 2027-01-07, of e0b3dee

Four bugs. Each was seen in the built program, with real bash 5.2 terminals and tmux 3.3a.

### Bugs, worst first

**1. A command gets back a startup file's variable that she had taken away, even a secret.**

- Input: ~/.bashrc has `export API_KEY=prod-key-123 CUDA_VISIBLE_DEVICES=0`, and sleep is on the safe
  list. In a terminal that got those from .bashrc, type `unset API_KEY CUDA_VISIBLE_DEVICES`, then
  `sleep 700`. Record from a fresh terminal. Restore by `bash plan.sh` or `. ./plan.sh 1`.
- Right: the sleep has neither variable, or is left for review. NOTES.md's rule 14 says that "each
  restored command gets just the variables that it had", and README.md says so too.
- Seen: `to review: 0`, the plan names neither variable, and the restored sleep has both. A
  `forty note` after the `unset` doesn't help. `env -u API_KEY sleep 701` gets the key too, and so
  does `env -i PATH=/usr/bin sleep 703`.
- It can change which program runs. With `OLD=$PATH; export PATH=~/conda/bin:$PATH` in .bashrc, and
  a sleep in that folder, type `PATH=$OLD`, then `sleep 702`. /usr/bin/sleep was running, and the
  plan starts ~/conda/bin/sleep unasked.

**2. A script that isn't on the safe list is enabled, as if it were its interpreter.**

- Input: the safe list has only `python3`. A virtual environment in `~/my thesis/.venv` has a command
  `sweep`. Activate it, and type `sweep --all`. Since the path has a space, pip begins that file with:

      #!/bin/sh
      '''exec' "/home/ada/my thesis/.venv/bin/python3" "$0" "$@"
      ' '''

- Right: `REVIEW: sweep isn't on your safe list.`, which is what the same command gets in `~/thesis`.
  NOTES.md says that "a script that's run by its `#!` line has to be listed itself".
- Seen: it's enabled, and `bash plan.sh` runs the sweep again. With only `sweep` on the list, it's
  disabled, since "python3 isn't on your safe list".
- `./q.py` is judged wrongly in both ways too, if it begins `#!/usr/bin/env -S python3 -W "ignore"`.

**3. A plan that's piped to bash opens empty windows, and reports success.**

- Input: record a terminal in ~/sim that has a note and runs an enabled `tail -f log`. Run
  `bash < plan.sh`. `forty PID | bash` and `bash <(forty PID)` do the same.
- Right: the terminal is restored, or the plan says that it has to be run as a file and opens nothing.
- Seen: it prints `tmux attach -t sim`, and exits with 0. The window has its name, but is a bare
  prompt in the caller's folder, with no note, no command and no message. A proper `bash plan.sh`
  then says `Skipped sim`.

**4. No note can be made if the notes' folder is a link to an ordinary folder.**

- Input: with umask 022, `mkdir -p ~/kept ~/.local/state; ln -s ~/kept ~/.local/state/forty`, then
  `forty note hi`.
- Right: the note is saved, as it is after `chmod 700 ~/kept`, or she's told to make the folder private.
- Seen: `access is denied` and exit code 2, for a folder that she owns and can write.

### For the owner to decide

These follow the rules as they're written, but could hurt. Each was tried.

- **Scripts' windows can't be told apart.** `jupyter lab` and `tensorboard --logdir runs`, both in
  ~/.local/bin, are named after their interpreter and path, as `python3 /home/ada/.local/bi...`.
  Should the name begin at the script, which is the program that the safe list judges?
- **A new text forgets a note's `--secret`.** After `export SITE=hunter2222`,
  `forty note --secret SITE one` and `forty note two`, the plan has `export SITE=hunter2222`.
- **Renewing a note forgets its `--not-secret`, and spoils its text for good.** After
  `forty note --not-secret MAX_TOKENS rerun with MAX_TOKENS=200000`, a bare `forty note` leaves
  `MAX_TOKENS=<MAX_TOKENS>`. With README.md's PROMPT_COMMAND line, that happens at the next prompt.
- **What a terminal's shell started with is lost without a word.** If it inherited VIRTUAL_ENV and a
  staging DB_URL, its command is enabled. It comes back without them, or with the new shell's
  production DB_URL. NOTES.md's "a command that had a secret only starts if that variable is set
  again" is only true of a changed one.
- **Part of a line looks like all of it.** `for s in 700 701; do sleep $s; done`, a function and a
  sourced script each come back as their current step, enabled, with no `?`. `sleep 700 3< log` is
  enabled without its file. `x=$(sleep 700)` doesn't come back, and its window has no `?` either.
- **Some variables that she set are dropped from an enabled command.** That's silent for `export UID`
  and `LINES=100 TERM=vt100 cmd`. `env a.b=1 cmd` gets a comment, but no REVIEW line.
- **A password in an argument now shows in tmux's status line too,** as in
  `curl -m 20 -uada:hunter22 h...`.
- **These secrets are written in the plan:** an exported
  `AZURE_STORAGE_CONNECTION_STRING='AccountName=a;AccountKey=…'`; a secret URL's password, given alone
  as an argument; the notes `use 'API_KEY=abcdef123'` and `API_KEY="abc def ghijkl"`, where the quotes
  are part of the text; and a value that a note left out, in the arguments of a command, if no
  running process shows that variable.
- **A window with nothing to be named after has no `?`,** as NOTES.md's open question says.

### Tried, and found right

- Every byte but NUL in an argument and a variable. Recording a restored terminal again, and Ctrl-Z,
  `fg` and Ctrl-C there. Restoring under 17 startup files, with `set -u`, POSIX mode, a DEBUG trap,
  aliases, and PROMPT_COMMAND as an array, exported or read-only.
- top, watch, man, less, node, `nohup`, `timeout`, `time`, `coproc` and a here-string.
- Names with tmux's formats, Persian, Chinese and emoji, and a tmux that renames and renumbers
  windows. One repository inside another, and projects whose names clash.
- A note cut at every length. Links for HOME, ~/.local, the safe list and the plan. `-o` on a file, a
  folder and a dangling link.
- 700 recordings beside 700 notes, while thousands of processes started and ended. A command of
  100,000 arguments, with 20,000 variables or 3,000 secrets, was recorded in under 2 s.

zsh isn't installed, and another user's processes, as under sudo, weren't tried.

## 2027-01-07, a second review, of 89dbfce

Seven more bugs, seen in the built program with bash 5.2 and tmux 3.3a. The code hasn't changed, so
the four above still stand, and these are numbered after them.

### Bugs, worst first

**5. `exec bash` loses a terminal's noted variables, without a word.**

- Input: type `export SEED=4`, `forty note sweep`, `exec bash` and `forty note`, then record from
  elsewhere. With README.md's PROMPT_COMMAND line, that last note is made by the next prompt.
- Right: the plan exports SEED, which the terminal still has. README.md says that a note keeps "the
  variables exported here now", and NOTES.md that "after `exec bash`, those that the new shell
  started with stay".
- Seen: SEED is nowhere in the plan. There's no warning, and the exit code is 0.
- With a safe `sleep 700` in place of the last note, the sleep is enabled, and comes back without
  the SEED that it had. The plan exports it afterward, "since not every command had these".

**6. A command that a script started in tmux is restarted twice.**

- Input: the safe list has `./dev.sh` and `sleep`. Run this `./dev.sh`, record both its terminal and
  the tmux window, as `pgrep -x bash` would, and restore by `bash plan.sh`.

      #!/bin/sh
      tmux new -d -s dev
      tmux send-keys -t dev 'sleep 700' Enter
      tail -f log

- Right: the sleep is left for review. SPEC.md never restarts a helper apart from its owner, and
  NOTES.md disables a command if "its terminal was opened by a command in another recorded terminal".
- Seen: `to review: 0`, and two sleeps run. If tmux hides who opened a window, no page says so.

**7. Sourcing the plan in a restored window starts that window's commands again.**

- Input: ~/.bashrc has `PROMPT_COMMAND=('history -a' 'forty note')`, an array of two. Terminal 1 has
  a safe `sleep 701 &` in ~/sim, and terminal 2 has `sleep 702 &` in ~/paper. Open just 1 by
  `bash plan.sh`, and type `. ~/plan.sh 2` in its window.
- Right: one of each sleep, and a prompt in ~/paper, as when PROMPT_COMMAND is a string.
- Seen: a second `sleep 701` starts, and the prompt is back in ~/sim.
- If a window's folder was missing, and she puts it back and types the `. "$FORTY_PLAN" 1` that the
  window suggests, its job starts twice too.

**8. One terminal's noted variables can reach every other terminal's commands.**

- Input: terminal 1 has typed `export DB=prod PATH=~/venv:$PATH; forty note one`, and ~/venv has a
  sleep. Terminal 2 runs a safe `sleep 700`. With no tmux server running, type `. ./plan.sh 1` to try
  the plan, and then `bash ~/plan.sh` in the same shell.
- Right: terminal 2 runs /usr/bin/sleep, with no DB, by NOTES.md's rules 11 and 14.
- Seen: it runs ~/venv/sleep with `DB=prod`. Unlike bug 1, this takes no startup file. A recording
  of those windows then lacks DB and PATH altogether, even for terminal 1.

**9. A running job is left out if its main thread has ended.**

- Input: `solver` is a C program whose `main` starts a worker thread and ends with
  `pthread_exit(NULL)`. Type `./solver --steps 9 &` and `./solver --steps 10`, and record.
- Right: both are in the plan, at least for review. `ps -L` shows both workers alive.
- Seen: `commands: 0, to review: 0`. The plan never mentions them, and the window has no `?`. Given a
  solver's own number, forty says that it "isn't running".

**10. If a link is pointed elsewhere, a command is given a folder that it was never in.**

- Input: in ~/sim, `latest` is a link to `run1`. Type `cd latest` and `tail -f log`. Elsewhere, run
  `ln -sfn run2 ~/sim/latest`, and record.
- Right: its line runs in run1, where it started and still is.
- Seen: `REVIEW: It has moved to …/run1 since it started`, above
  `# (builtin cd …/run2 && exec tail -f log)`. Enabling that works on the wrong run.

**11. Restoring a note can wipe out its text.**

- Input: `forty note --secret HOST HOST=gpu1 is down, ask Bo`. Record, restore, and run `forty notes`.
- Right: the text still ends `is down, ask Bo`. NOTES.md says that a restored note "holds the text as
  it was shown".
- Seen: the whole text is `HOST=<HOST>`.

### For the owner to decide

These follow the rules as they're written, or can't be seen in /proc, but could hurt. Each was tried.

- **Options are read in the middle of a note.** `forty note check df -h` prints the help, exits with
  0 and keeps the old text. `forty note find the --secret flag docs` saves `find the docs`, and
  `forty note rerun with --seed 4` is refused. Only NOTES.md mentions `--`, for a leading dash.
- **One command's variables override a note at the prompt.** After `export A=0; forty note x` and
  `A=1 DB=prod sleep 700`, the terminal exports `A=1` and `DB=prod`. A script that exports `DB=prod`
  and ends in `exec sleep 700` puts that at her prompt too, and is enabled as `sleep`.
- **A startup file's stale value replaces its fresh one.** With `export TMPDIR=$(mktemp -d)` in
  .bashrc, the restored terminal gets the old folder, and `mktemp` fails once that's gone.
- **Some enabled commands aren't what she ran.** `vim - < log` comes back as `vim -`, and waits for
  input. `tail --pid=$! -f log` keeps the old number. `umask 077` and `ulimit` are dropped unmentioned.
- **After `set +m`, no command is recorded.** It's only named as "part of no command", with no `?`.
- **More secrets that are written in the plan,** when exported: `http_proxy=ada:hunter22@proxy:3128`,
  `DBPWD=…`, and the values `Authorization: Basic …` and `{"password":"…"}`.
- **Projects with no ASCII in their names can't be told apart.** 论文 and 数据 are `__` and `__-2`.

### Tried, and found right

- 200 random terminals, with exports, `unset`, jobs, pipelines, inner shells and notes, each recorded
  and restored three times in a row. Half made a note at every prompt. Every command, folder, window's
  name and variable that was checked came back.
- awk, dd, cut, perl, make, gdb, a node that sets its title, a script with no `#!` line, a closed
  input, a pipeline with either end gone, and a read-only exported variable.
- A full or closed output, limits on file size and memory, `--safe <(…)`, running in a removed
  folder, and notes with C1 controls, direction marks and private-use characters.
- Two runs of one plan at once, a plan's path with `#(…)` or quotes, and projects named `0` and `2024`.
- 3,000 jobs in one terminal were noted in 0.3 s, recorded in 0.3 s and restored in under 2 s.

zsh and another user's processes are still untried.
