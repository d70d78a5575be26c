// The names that she has given to --secret and --not-secret, which override how a variable looks.

pub data Overrides {
  secret: List<List<u8>> = [],  // These are secret, however they look.
  exempt: List<List<u8>> = [],  // These aren't secret just for looking it.
}

// Returns the names of both, each once. One that either calls secret is secret.
pub fn Overrides.joined_with(self, other: Overrides) -> Overrides {
  claim every name: List<u8> {
    is_secret = @secret.has(name) or other.secret.has(name)
    is_exempt = not is_secret and (@exempt.has(name) or other.exempt.has(name))
    result.secret.has(name) == is_secret and result.exempt.has(name) == is_exempt
  }

  secret = Set.of(@secret + other.secret).keys()
  exempt = Set.of(@exempt + other.exempt).keys().filter(name => not secret.has(name))
  Overrides { secret, exempt }
}

// Returns these, without the secret names that she has since exempted.
pub fn Overrides.yielding_to(self, newer: Overrides) -> Overrides {
  claim result.exempt == @exempt and every name: List<u8> {
    result.secret.has(name) == (@secret.has(name) and not newer.exempt.has(name))
  }

  Overrides { secret: @secret.filter(name => not newer.exempt.has(name)), exempt: copy @exempt }
}

// Returns the names of both, each once. Where they disagree, the newer wins.
pub fn Overrides.updated_by(self, newer: Overrides) -> Overrides {
  @yielding_to(newer).joined_with(newer)
}

test "where two disagree, joining keeps a name secret and updating follows the newer" {
  (a, b, c) = ("A".bytes, "B".bytes, "C".bytes)
  older = Overrides { secret: [a, c], exempt: [b] }
  newer = Overrides { secret: [b, c], exempt: [a] }
  expect older.joined_with(newer) == Overrides { secret: [a, c, b] }
  expect older.updated_by(newer) == Overrides { secret: [c, b], exempt: [a] }
}
