// The statements that the script for a plan has to consist of. Only claims use this.
import ./changes { Change }
import ./commands { Command, Stage }
import ./plan { Terminal }
import ./script_model { Token, word_tokens }
import ./streams { Redirection }

pub spec fn change_folder(folder: [u8]) -> [Token] {
  [:word("builtin"), :word("cd"), :word(folder)]
}

pub spec fn export(name: [u8], value: [u8]) -> [Token] {
  [:word("export"), :word(name + "=" + value)]
}

pub spec fn unset(name: [u8]) -> [Token] { [:word("unset"), :word("-v"), :word(name)] }

pub spec fn command(recorded: Command, terminal: Terminal) -> [Token] {
  pipeline(recorded.stages, terminal) + if recorded.is_foreground { [] } else { [:operator("&")] }
}

pub spec fn pipeline(stages: [Stage], terminal: Terminal) -> [Token] {
  last = stages.last() else return []
  if stages.size == 1 { return stage(last, terminal) }
  pipeline(stages[..stages.size - 1], terminal) + [:operator("|")] + stage(last, terminal)
}

pub spec fn stage(recorded: Stage, terminal: Terminal) -> [Token] {
  [:operator("(")]
    + (if recorded.arguments.is_empty() {
      [:word("UNKNOWN")]
    } else {
      preparation(recorded, terminal) + launch(recorded)
    })
    + [:operator(")")]
}

// Each step has to succeed before the next one runs.
pub spec fn preparation(recorded: Stage, terminal: Terminal) -> [Token] {
  (if recorded.folder is some(folder) and recorded.folder != terminal.folder {
    change_folder(folder) + [:operator("&&")]
  } else {
    []
  }) + recorded.changes.flat_map(change => step(change, terminal))
}

pub spec fn step(change: Change, terminal: Terminal) -> [Token] {
  match change {
    :set(_) if terminal.shares(change) => []
    :set(variable) => export(variable.name, variable.value) + [:operator("&&")]
    :unset(name) => unset(name) + [:operator("&&")]
    :secret(name) => [:word(":"), :test_if_set(name), :operator("&&")]
    :unsupported(_) => []
  }
}

pub spec fn launch(recorded: Stage) -> [Token] {
  [:word("exec")]
    + (if recorded.arguments.first() is some(['-', ..]) { [:word("--")] } else { [] })
    + word_tokens(recorded.arguments)
    + recorded.redirections.flat_map(each => redirection(each))
}

pub spec fn redirection(recorded: Redirection) -> [Token] {
  match recorded {
    :input_from(path) => [:operator("<"), :word(path)]
    :output_to(path) => [:operator(">>"), :word(path)]
    :error_to(path) => [:operator("2>>"), :word(path)]
    :error_to_output => [:operator("2>&1")]
  }
}
