// Works out which program a command's arguments would start. A process can give itself any name,
// so its first argument is only believed if it leads to the file that's really running.
import ./environment { Environment }
import ./files
import ./interpreters

const max_interpreter_words = 256  // A #! line has room for no more.

pub type Program =
  // The names by which it may be on the safe list. The last is the shortest.
  | known(Names)
  | mismatched  // its first argument leads somewhere else, or nowhere
  | replaced    // the file that it runs is gone, as after an upgrade

pub type Names = List<List<u8>> where it.size > 0

// How a shell finds a command: in this folder, with the PATH among these variables.
pub data Lookup { folder: List<u8>, variables: Environment? }

pub fn identify(arguments: [List<u8>], running: List<u8>?, lookup: Lookup) -> Program {
  require not arguments.is_empty()

  if running is none { return :replaced }
  if lookup.find(arguments[0]) != running { return :mismatched }

  :known(lookup.names(script_in(arguments, lookup) else arguments[0]))
}

// She types `jupyter lab`, and the kernel runs `/usr/bin/python3 /usr/bin/jupyter lab`. The program
// to judge is the script, and not its interpreter. Only the words that start it come before it.
fn script_in(arguments: [List<u8>], lookup: Lookup) -> List<u8>? {
  // A shim such as pyenv's turns `python3` into a whole path.
  names = lookup.names(try arguments.first())
  for at, argument in arguments.first_items(max_interpreter_words) {
    if at == 0 or not argument.has('/') { continue }
    beginning = files.beginning(lookup.find(argument) else continue) else continue
    commands = names.map(name => [copy name] + arguments[1..at])
    if commands.any(each => interpreters.is_started_by(beginning, each, lookup.variables)) {
      return argument
    }
  }

  none
}

// ./vim isn't vim, but /usr/bin/vim is if that's where PATH leads.
fn Lookup.names(self, word: [u8]) -> Names {
  (_, some(short)) = word.cut_last('/') else return [word]
  if @find(short) == @find(word) { [word, short] } else { [word] }
}

// Returns the real path of the file that this word would run.
fn Lookup.find(self, word: [u8]) -> List<u8>? {
  if word.has('/') { return @executable(word) }
  for folder in (try @variables?.get("PATH")).split(':') {
    candidate = if folder.is_empty() { copy word } else { concat([folder, "/", word]) }
    if @executable(candidate) is some(found) { return found }
  }

  none
}

fn Lookup.executable(self, name: [u8]) -> List<u8>? {
  absolute = if name.starts_with("/") { copy name } else { concat([@folder, "/", name]) }
  if files.is_executable(absolute) { files.real_path(absolute) } else { none }
}
