fn streams(
  input: Stream = :terminal,
  output: Stream = :terminal,
  error: Stream = :terminal,
) -> Streams {
  Streams { input, output, error }
}

fn is_complete(pipeline: [Streams]) -> Bool {
  for at in 0..pipeline.size {
    if not wiring(pipeline, at).is_complete { return false }
  }

  true
}

test "a whole pipeline needs no redirections" {
  pipeline = [streams(output: :pipe(1)), streams(:pipe(1), :pipe(2)), streams(:pipe(2))]
  expect wiring(pipeline, each(0..3)) == Wiring { redirections: [], is_complete: true }
}

test "a pipeline that has lost a part is incomplete" {
  expect not is_complete([streams(input: :pipe(1))])
  expect not is_complete([streams(output: :pipe(1))])
  expect not is_complete([streams(error: :pipe(1))])
  expect not is_complete([streams(output: :pipe(1)), streams(input: :pipe(2))])
  expect not is_complete([streams(), streams()])
  expect not is_complete([streams(input: :unknown)])
}

test "files become redirections" {
  a = copy "/a".bytes
  b = copy "/b".bytes
  expect wiring([streams(:file(a), :file(b), :file(b))], 0).redirections
    == [:input_from(a), :output_to(b), :error_to_output]
  expect wiring([streams(output: :file(a), error: :file(b))], 0).redirections
    == [:output_to(a), :error_to(b)]
}
