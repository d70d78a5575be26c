# Notes

## Open questions

- **What is an idle terminal's changed environment?** Linux shows only the environment that a
  program *started* with, so a shell's later `export`s can be seen only in the commands that it's
  running. For a terminal with no command, the plan says that the changes couldn't be seen. Seeing
  them would mean typing into her shell or reading its memory, and this tool does neither.
- **What if an argument holds a secret variable's value?** The spec wants arguments kept byte for
  byte, and secrets left out. The secret wins: its value becomes `<NAME>`, and the command is
  disabled and says why.
- **What reopens a terminal?** The spec doesn't say. The plan uses tmux, with a session for each
  project, and can also restore one terminal into any shell that she has opened herself.

## Rules that must always hold

1. My arguments come back byte for byte, even empty ones and ones with newlines.
2. A helper is never restarted separately from the command that owns it.
3. Only programs on my safe list are enabled, and never when the record of them is doubtful.
4. A disabled command runs nothing, whatever is in its arguments, until I enable it.
5. My secret variables aren't in the plan.
6. Every terminal that I name is in the plan, or I'm told why it isn't.
7. Recording disturbs nothing: it signals no process, runs no program and overwrites no file.
