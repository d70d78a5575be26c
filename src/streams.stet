// Works out a pipeline's pipes and redirections from where its standard streams lead.

pub type Stream =
  | terminal
  | pipe(inode: Int)
  | file(path: List<u8>)
  | unknown  // closed, hidden, a socket, or a file that's removed or is open both ways

pub data Streams { input: Stream = :unknown, output: Stream = :unknown, error: Stream = :unknown }

pub type Redirection =
  | input_from(List<u8>)
  | output_to(List<u8>)
  | error_to(List<u8>)
  | error_to_output

pub data Wiring {
  redirections: List<Redirection>,
  // Pipes between neighbors and these redirections account for all three streams.
  is_complete: Bool,
}

// Returns the wiring of the program at this place in a pipeline.
pub fn wiring(pipeline: [Streams], at: Int) -> Wiring {
  require 0 <= at < pipeline.size
  claim result.is_complete == is_connected(pipeline, at)
  claim result.redirections.any(each => each.file() is not none) == pipeline[at].has_real_file()

  // Each stream that led to a file leads there again.
  claim result.redirections == redirections_of(pipeline[at])

  own = pipeline[at]
  var redirections = List<Redirection>()
  if own.input is :file(path) { redirections.push(:input_from(path)) }
  if own.output is :file(path) { redirections.push(:output_to(path)) }

  follows_output = own.error == own.output and own.error is :pipe(_) | :file(_)
  if follows_output {
    redirections.push(:error_to_output)
  } else if own.error is :file(path) {
    redirections.push(:error_to(path))
  }

  has_input = if at == 0 { can_reopen(own.input) } else { feeds(pipeline[at - 1], own) }
  is_last = at == pipeline.size - 1
  has_output = if is_last { can_reopen(own.output) } else { feeds(own, pipeline[at + 1]) }
  has_error = follows_output or can_reopen(own.error)
  Wiring { redirections, is_complete: has_input and has_output and has_error }
}

// Pipes join it to its neighbors, and every other stream leads to the terminal or a file.
pub spec fn is_connected(pipeline: [Streams], at: Int) -> Bool {
  0 <= at < pipeline.size
    and (if at == 0 {
      pipeline[at].input is :terminal | :file(_)
    } else {
      pipeline[at].input is :pipe(_) and pipeline[at].input == pipeline[at - 1].output
    })
    and (if at == pipeline.size - 1 {
      pipeline[at].output is :terminal | :file(_)
    } else {
      pipeline[at].output is :pipe(_) and pipeline[at].output == pipeline[at + 1].input
    })
    and (pipeline[at].error is :terminal | :file(_) or pipeline[at].error == pipeline[at].output)
}

pub spec fn Streams.has_real_file(self) -> Bool {
  is_real_file(@input) or is_real_file(@output) or is_real_file(@error)
}

spec fn is_real_file(stream: Stream) -> Bool { stream is :file(path) and path != "/dev/null".bytes }

pub spec fn redirections_of(own: Streams) -> [Redirection] {
  input: [Redirection] = if own.input is :file(path) { [:input_from(path)] } else { [] }
  output: [Redirection] = if own.output is :file(path) { [:output_to(path)] } else { [] }
  error: [Redirection] = match own.error {
    :file(_) | :pipe(_) if own.error == own.output => [:error_to_output]
    :file(path) => [:error_to(path)]
    else => []
  }

  input + output + error
}

fn can_reopen(stream: Stream) -> Bool { stream is :terminal | :file(_) }

fn feeds(writer: Streams, reader: Streams) -> Bool {
  writer.output is :pipe(_) and writer.output == reader.input
}

// Returns the real file that it touches, which may hold work that a restart would spoil.
pub fn Redirection.file(self) -> List<u8>? {
  match self {
    :input_from(path) | :output_to(path) | :error_to(path) if path != "/dev/null".bytes => path
    else => none
  }
}

pub fn Redirection.with_file(self, path: [u8]) -> Redirection {
  match self {
    :input_from(_) => :input_from(path)
    :output_to(_) => :output_to(path)
    :error_to(_) => :error_to(path)
    :error_to_output => self
  }
}
