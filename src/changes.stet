// How a process's environment differs from the one that its shell started with, and which of those
// changes a terminal's prompt may be given.
import ./environment { Environment, Variable }
import ./secrets { Secrets }

pub type Change =
  | set(Variable)
  | unset(name: List<u8>)
  | secret(name: List<u8>)       // set, to a value that the plan mustn't hold
  | unsupported(name: List<u8>)  // not a name that `export` takes, as for an exported function

pub fn Change.name(self) -> List<u8> {
  match self {
    :set(variable) => variable.name
    :unset(name) | :secret(name) | :unsupported(name) => name
  }
}

// A new shell or a new login sets these for itself, and the old values would be stale. Those for
// prompts and hooks, and the shell's numbers, could also run programs that aren't on the safe list.
const transient_names = """
  _ PWD OLDPWD SHLVL LINES COLUMNS TERM COLORTERM LS_COLORS GPG_TTY WINDOWID TMUX TMUX_PANE STY
  DISPLAY WAYLAND_DISPLAY XAUTHORITY DBUS_SESSION_BUS_ADDRESS SESSION_MANAGER XDG_SESSION_ID
  SSH_AUTH_SOCK SSH_AGENT_PID SSH_CLIENT SSH_CONNECTION SSH_TTY GPG_AGENT_INFO
  STARSHIP_SESSION_KEY ATUIN_SESSION ATUIN_HISTORY_ID DIRENV_DIFF DIRENV_DIR DIRENV_FILE DIRENV_WATCHES
  __MISE_DIFF __MISE_SESSION __MISE_WATCH FORTY_PLAN FORTY_RESTORED FORTY_TERMINAL
  PS0 PS1 PS2 PS3 PS4 PROMPT RPROMPT PROMPT_COMMAND MAILPATH BASH_ENV
  SHELLOPTS BASHOPTS BASHPID PPID UID EUID RANDOM SRANDOM SECONDS OPTIND HISTCMD MAILCHECK
  """

// All that it takes to say which of a process's variables count as changed.
pub data Comparison {
  before: read Environment,  // what its terminal's outermost shell started with
  after: read Environment,   // what it started with itself
  // These count even if they have the same value in `before`, which got them by way of an `exec`.
  carried_names: read Set<List<u8>>,
  has_zsh_prompt: Bool,  // Any PROMPT in `after` is a zsh's own, and doesn't count.
}

pub fn Comparison.changes(self, hidden: Secrets) -> List<Change> {
  claim every change in result { is_discreet(change, hidden) }

  // Nothing is made up, and nothing is lost.
  claim every change in result { @is_real(change, hidden) }
  claim every change in result {
    if change is :secret(name) | :unsupported(name) {
      any variable in @after.variables() { variable.name == name and @is_change(variable) }
    }
  }

  claim every variable in @after.variables() {
    if @is_change(variable) {
      result.has(:set(variable))
        or result.has(:secret(variable.name))
        or result.has(:unsupported(variable.name))
    }
  }

  claim every variable in @before.variables() {
    name = variable.name
    if @after.get(name) is none and is_shell_name(name) and not is_transient(name) {
      result.has(:unset(name))
    }
  }

  var found = List<Change>()
  for variable in @after.variables() {
    name = variable.name
    if @before.get(name) == variable.value and not @carried_names.has(name) { continue }
    if @has_zsh_prompt and name == "PROMPT".bytes { continue }
    if is_for_one_command(name) or not is_transient(name) { found.push(setting(variable, hidden)) }
  }

  for variable in @before.variables() {
    name = variable.name
    if @after.get(name) is none and is_shell_name(name) and not is_transient(name) {
      found.push(:unset(name))
    }
  }

  found
}

pub spec fn Comparison.is_change(self, variable: Variable) -> Bool {
  (@before.get(variable.name) != variable.value or @carried_names.has(variable.name))
    and if variable.name == "PROMPT".bytes {
      not @has_zsh_prompt
    } else {
      variable.name == "DISPLAY".bytes or not is_transient(variable.name)
    }
}

// The environments do differ in this way, and a value is only left out for the reason that's given.
spec fn Comparison.is_real(self, change: Change, hidden: Secrets) -> Bool {
  match change {
    :set(variable) => is_shell_name(variable.name)
      and @after.variables().has(variable)
      and @after.get(variable.name) == variable.value
      and (@before.get(variable.name) != variable.value or @carried_names.has(variable.name))
    :unset(name) =>
      is_shell_name(name) and @before.get(name) is not none and @after.get(name) is none
    :secret(name) => is_shell_name(name)
      and @after.get(name) is some(value)
      and (@before.get(name) != value or @carried_names.has(name))
      and not is_discreet(:set(Variable { name, value }), hidden)
    :unsupported(name) => not is_shell_name(name) and @after.get(name) is not none
  }
}

// Bash passes on a variable with any other name, such as a.b, and has no way to remove it.
pub fn can_unset(name: [u8]) -> Bool { is_shell_name(name) or function_in(name) is not none }

// Returns the function that bash exports as a variable with this name.
pub fn function_in(name: [u8]) -> List<u8>? {
  copy try name.strip_prefix("BASH_FUNC_")?.strip_suffix("%%")
}

// It isn't a secret variable, and doesn't hold a copy of one.
pub spec fn is_discreet(change: Change, hidden: Secrets) -> Bool {
  if change is :set(variable) {
    not hidden.variables.has(variable) and secrets.is_clean(variable.value, hidden)
  } else {
    true
  }
}

pub spec fn sets_none_of(change: Change, names: [List<u8>]) -> Bool {
  if change is :set(variable) { not names.has(variable.name) }
}

// Returns what every command saw, which she probably exported. The rest was probably typed before
// one command.
pub fn shared(by_command: [Set<Change>]) -> Set<Change> {
  claim every change in result {
    is_for_terminal(change) and every changes in by_command { changes.has(change) }
  }

  claim if by_command.first() is some(first) {
    every change in first {
      if is_for_terminal(change) and by_command.all(each => each.has(change)) { result.has(change) }
    }
  } else {
    result.is_empty()
  }

  first = by_command.first() else return Set()
  for_terminal(first.keys().filter(change => by_command.all(each => each.has(change))))
}

// Returns those that a prompt may be given, each once. The rest only belong on a command's line.
pub fn for_terminal(all: [Change]) -> Set<Change> {
  claim every change: Change {
    result.has(change) == (all.has(change) and is_for_terminal(change))
  }

  Set.of(all.filter(change => may_share(change)))
}

pub spec fn is_for_terminal(change: Change) -> Bool {
  change is not :unset(_) and sets_none_of(change, ["DISPLAY".bytes, "PROMPT".bytes])
}

fn may_share(change: Change) -> Bool {
  match change {
    :set(variable) => not is_for_one_command(variable.name)
    :unset(_) => false  // One `env -i` would empty her whole shell.
    :secret(_) | :unsupported(_) => true
  }
}

// For a change that was found earlier, when fewer secrets may have been known.
pub fn without_secret(change: Change, hidden: Secrets) -> Change {
  claim is_discreet(result, hidden)

  :set(variable) = change else return change
  if is_secret(variable, hidden) { :secret(variable.name) } else { change }
}

// Returns the change that sets it, or that only names it if a plan can't.
pub fn setting(variable: Variable, hidden: Secrets) -> Change {
  if not is_shell_name(variable.name) { return :unsupported(variable.name) }
  if is_secret(variable, hidden) { :secret(variable.name) } else { :set(variable) }
}

pub fn is_secret(variable: Variable, hidden: Secrets) -> Bool {
  hidden.variables.has(variable) or not hidden.found_in(variable.value).is_empty()
}

pub fn is_transient(name: [u8]) -> Bool { transient_names.words().any(each => each.bytes == name) }

// These are transient for a terminal, but she also sets them for a command, which needs them.
fn is_for_one_command(name: [u8]) -> Bool { name == "DISPLAY".bytes or name == "PROMPT".bytes }

// A name that passes can go in the script without quotes.
fn is_shell_name(name: [u8]) -> Bool {
  name.first() is some(first)
    and not first.is_digit()
    and name.all(byte => byte.is_letter() or byte.is_digit() or byte == '_')
}
