// Makes, removes and lists the notes of the terminals that are open now.
import unix { Process }
import ./changes
import ./environment { Environment }
import ./jobs { Terminal }
import ./note_files { Stored }
import ./notes { Note, Variables }
import ./overrides { Overrides }
import ./plan { SkipReason }
import ./proc
import ./processes
import ./secret_search
import ./secrets { Secrets }

pub data Request {
  target: Int?,           // a process in the terminal, unless that's the one where this was typed
  words: List<List<u8>>,  // with none, the text stays
  overrides: Overrides,
  awaits_job: Bool,
}

pub data NoTerminal { target: Int?, reason: SkipReason }

pub NoTerminal is Shown {
  fn text(self) -> LogLine {
    match @target {
      some(pid) => "process {pid} {@reason.message}"
      none => "this {@reason.message}"
    }
  }
}

pub fn make(request: Request) {
  // What's saved has none of the secrets that were found, and is that terminal's alone.
  claim before note_files.save(terminal, note) {
    last find_terminal returned found
      and terminal == found
      and last secret_search.beside returned hidden
      and note.is_discreet(hidden)
  }

  // The harm: a value is stored that she has called secret, or that looks it and wasn't exempted.
  claim before note_files.save(_, note) {
    if note.variables is some(noted) {
      every change in noted.changes {
        if change is :set(variable) {
          not request.overrides.secret.has(variable.name)
            and not secrets.is_secret_itself(variable, note.overrides)
        }
      }
    }
  }

  // That goes for a name that she gave to an earlier note too, unless she's now taking it back.
  claim before note_files.save(_, note) {
    every name in note.overrides.secret { note.has_no_value_for(name) }
  }

  claim before note_files.save(_, note) {
    last earlier_note returned earlier and keeps_names(note, earlier, request.overrides)
  }

  // Another terminal isn't given this one's variables.
  claim if request.target is not none { take_variables never called }

  tree = jobs.Tree(proc.list_processes())
  terminal = find_terminal(tree, request.target)
  shell = if request.target is none and tree.find(Process.pid()) is some(process) {
    tree.shell_that_ran(process, terminal)
  } else {
    none
  }

  _lock = note_files.lock()
  earlier = earlier_note(terminal)

  // Variables that are about to be replaced may still show a secret that's in the text.
  var draft = copy earlier else Note {}
  if not request.words.is_empty() { draft.words = request.words }
  draft.overrides = draft.overrides.updated_by(request.overrides)
  carried = draft.carried_into(terminal.shell)
  draft.carried_names = carried.keys()
  own = proc.start_environment(Process.pid())
  hidden = secret_search.beside(terminal, draft, own)
  if shell is some(found) {
    draft.variables = take_variables(terminal, found, own, carried, request, hidden)
  }

  note = draft.without_secrets(hidden)

  // This may run at every prompt, and a save waits for the disk.
  if earlier != note { note_files.save(terminal, note) }
}

// Each name lasts until she gives it to the other option, and the note has no others.
spec fn keeps_names(note: Note, earlier: Note?, given: Overrides) -> Bool {
  every name: List<u8> {
    was_secret = earlier is some(kept) and kept.overrides.secret.has(name)
    was_exempt = earlier is some(kept) and kept.overrides.exempt.has(name)
    is_secret = given.secret.has(name) or (was_secret and not given.exempt.has(name))
    is_exempt = not is_secret and (given.exempt.has(name) or was_exempt)
    note.overrides.secret.has(name) == is_secret and note.overrides.exempt.has(name) == is_exempt
  }
}

// Returns none if it's damaged too, since a new note replaces that.
fn earlier_note(terminal: Terminal) -> Note? { note_files.read(terminal).note() }

// Linux doesn't show a shell's present variables, but this tool has just been given them. Only the
// changes are kept, since one of the old login's, such as DIRENV_DIFF, may be an encoded secret.
fn take_variables(
  terminal: Terminal,
  shell: processes.Process,
  own: Environment?,
  carried: Set<List<u8>>,
  request: Request,
  hidden: Secrets,
) -> Variables? {
  claim if result is some(noted) {
    own is some(found) and every change in noted.changes {
      if change is :set(variable) { found.variables().has(variable) }
    }
  }

  own_pid = Process.pid()
  baseline = try proc.start_environment(terminal.shell.pid)
  comparison = changes.Comparison {
    before: baseline,
    after: try own,
    carried_names: carried,
    has_zsh_prompt: false,  // Whichever shell set it, a PROMPT's value isn't kept for a terminal.
  }

  running = terminal.shells() + terminal.jobs.flat_map(job => job.members)
  Variables {
    changes: changes.for_terminal(comparison.changes(hidden)).keys(),
    shell: shell.identity(),
    stack_address: shell.stack_address,
    outer_stack_address: terminal.shell.stack_address,
    older: running.filter(each => each.pid != own_pid).map(each => each.identity()),
    awaits_job: request.awaits_job,
  }
}

pub fn clear(target: Int?) {
  terminal = find_terminal(jobs.Tree(proc.list_processes()), target)
  _lock = note_files.lock()
  note_files.remove(terminal)
}

fn find_terminal(tree: jobs.Tree, target: Int?) -> Terminal {
  process = tree.find(target else Process.pid())
    else fail NoTerminal { target, reason: :not_running }
  tree.terminal(process.session) else fail NoTerminal { target, reason: :no_shell }
}

pub data Entry { shell: Int, folder: List<u8>?, stored: Stored }

// Returns every open terminal, in order of number.
pub fn list() -> List<Entry> {
  claim never uses files except [files.read]

  all = proc.list_processes()
  tree = jobs.Tree(all)
  var entries = List<Entry>()
  for session in Set.of(all.filter(each => each.is_shell).map(shell => shell.session)) {
    terminal = tree.terminal(session) else continue
    folder = proc.folder(terminal.current_shell().pid)
    entries.push(Entry { shell: terminal.shell.pid, folder, stored: note_files.read(terminal) })
  }

  entries.sorted_by(entry => entry.shell)
}
