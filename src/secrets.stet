// Decides which variables are secret. It leans toward secrecy, since the plan names what it leaves
// out, and she can put that back.
import ./environment { Environment, Variable }
import ./overrides { Overrides }

// A shorter value, such as "1" or "false", would be found inside all sorts of harmless text.
const min_traced_size = 6

// These make a name secret: a fragment anywhere, a prefix at its start, an ending at the end of any
// of its words, or a whole word. So GIT_AUTHOR_NAME and TOKENIZERS_PARALLELISM aren't secret.
const secret_fragments: List<Text> = [
  "SECRET", "PASSW", "PASSPHRASE", "PASSCODE", "CREDENTIAL", "PRIVATE", "WEBHOOK",
]

const secret_prefixes: List<Text> = ["BW_SESSION", "OP_SESSION"]  // password managers' keys
const secret_endings: List<Text> = ["KEY", "KEYS", "TOKEN", "TOKENS", "PASS", "AUTH", "COOKIE"]

const secret_words: List<Text> = [
  "AUTHORIZATION", "BEARER", "CREDS", "DSN", "JWT", "PAT", "PIN", "PW", "PWD", "SALT",
]

// With an absolute path as its value, a name that ends like this only says where a secret is kept.
const location_endings: List<Text> = ["_DIR", "_FILE", "_HOME", "_PATH", "_SOCK"]

const token_prefixes: List<Text> = [
  "AKIA", "AIza", "ASIA", "eyJ", "gho_", "ghp_", "ghs_", "github_pat_", "glpat-", "hf_", "pypi-",
  "sk-", "sk_live_", "xoxb-", "xoxp-",
]

const value_fragments: List<Text> = [
  "-----BEGIN", "BEARER ", "PASSWORD=", "SECRET=", "TOKEN=", "API_KEY=", "APIKEY=",
]

// This stands for a text that couldn't be masked. It's too short to hold a traced secret.
pub const withheld: [u8] = "<...>".bytes

const non_letters = ascii_set_where(c => c is not 'A'..='Z')

// A value with whitespace is here twice: as it is, and as a shell would split it.
pub type Secrets { pub readonly variables: List<Variable> }

// `known` are secret already.
pub fn find(
  environments: [Environment],
  given: Overrides = Overrides {},
  known: [Variable] = [],
) -> Secrets {
  claim every variable in known { result.variables.has(variable) }
  claim every each in environments { result.covers(each, given) }

  // Nothing else is kept from her.
  claim every secret in result.variables {
    (any variable in known { secret == variable or secret == as_unquoted(variable) })
      or any each in environments {
        any variable in each.variables() {
          (is_secret_itself(variable, given)
              or (looks_secret(variable) and holds_short_secret(variable, result.variables)))
            and (secret == variable or secret == as_unquoted(variable))
        }
      }
  }

  suspects = suspects_in(environments, given)
  certain =
    suspects.filter(each => given.secret.has(each.name) or not given.exempt.has(each.name)) + known

  // Masking would miss a short secret, so an exempt variable that holds one stays hidden itself.
  short = with_unquoted(certain).filter(secret => not is_traced(secret))
  holders = suspects.filter(each => {
    given.exempt.has(each.name) and short.any(secret => has_word(each.value, secret.value))
  })

  hidden = certain + holders

  // Longest first, so that masking a secret that's part of another doesn't leave the rest showing.
  variables = with_unquoted(hidden).sorted_by(variable => -variable.value.size)
  prove every each in short { variables.has(each) }
  prove every each in hidden {
    known.has(each)
      or (suspects.has(each)
        and (is_secret_itself(each, given)
          or (looks_secret(each) and holds_short_secret(each, variables))))
  }

  Secrets { variables }
}

// Returns the variable that an argument may set, as in `sudo KEY=x cmd` or `docker run -e KEY=x`.
pub fn assignment(argument: [u8], given: Overrides) -> Environment? {
  claim if argument.cut('=') is (name, some(value)) and given.secret.has(name) {
    result is some(found) and found.variables().has(Variable { name, value })
  }

  (name, some(value)) = argument.cut('=') else return none
  if given.secret.has(name) { return environment.only(Variable { name, value }) }

  // A name with small letters is more often a program's own option, such as sort_key=date.
  if name.is_empty() or not name.all(byte => byte is 'A'..='Z' | '0'..='9' | '_') { return none }

  // After a space there may be a command, as in `sh -c 'KEY=x make'`, which she'd want to keep.
  environment.only(Variable { name, value: value.cut(' ').0 })
}

pub spec fn Secrets.covers(self, found: Environment, given: Overrides) -> Bool {
  every variable in found.variables() {
    if is_secret_itself(variable, given) { @variables.has(variable) }
  }
}

// Only its own name can exempt it, whichever other variables have the same value.
pub spec fn is_secret_itself(variable: Variable, given: Overrides) -> Bool {
  given.secret.has(variable.name)
    or (looks_secret(variable) and not given.exempt.has(variable.name))
}

spec fn holds_short_secret(variable: Variable, all: [Variable]) -> Bool {
  any secret in all {
    secret.value.size < 6 and variable.value.contains(secret.value)
  }
}

// 1234 is in by-1234 and pin1234. It's only by chance that 10 is in 100000, so that doesn't count.
fn has_word(text: [u8], word: [u8]) -> Bool {
  claim if result { text.contains(word) }

  if word.is_empty() or not text.contains(word) { return false }
  for start in 0..=text.size - word.size {
    end = start + word.size
    if text[start..end] == word and is_boundary(text, start) and is_boundary(text, end) {
      return true
    }
  }

  false
}

fn is_boundary(text: [u8], at: Int) -> Bool {
  (some(before), some(after)) = (text.get(at - 1), text.get(at)) else return true
  not (before.is_digit() and after.is_digit()) and not (before.is_letter() and after.is_letter())
}

fn suspects_in(environments: [Environment], given: Overrides) -> List<Variable> {
  claim every each in environments {
    every variable in each.variables() {
      if given.secret.has(variable.name) or looks_secret(variable) { result.has(variable) }
    }
  }

  claim every variable in result {
    (given.secret.has(variable.name) or looks_secret(variable))
      and any each in environments { each.variables().has(variable) }
  }

  var suspects = List<Variable>()
  for each in environments {
    for variable in each.variables() {
      if given.secret.has(variable.name) or looks_secret(variable) {
        suspects.push_unique(variable)
      }
    }
  }

  suspects
}

fn with_unquoted(variables: [Variable]) -> List<Variable> {
  claim every variable in variables { result.has(variable) and result.has(as_unquoted(variable)) }
  claim every each in result {
    any variable in variables { each == variable or each == as_unquoted(variable) }
  }

  var forms = List<Variable>()
  for variable in variables {
    forms.push_unique(variable)
    forms.push_unique(as_unquoted(variable))
  }

  forms
}

// What's left of a value after `$NAME` without quotes, which keeps only its words.
fn as_unquoted(variable: Variable) -> Variable {
  Variable { name: variable.name, value: variable.value.words().list().join(" ") }
}

// Returns the names of the secrets whose values are in this text.
pub fn Secrets.found_in(self, text: [u8]) -> List<List<u8>> {
  claim result.is_empty() == is_clean(text, self)

  @variables
    .filter(secret => is_traced(secret) and text.contains(secret.value))
    .map(secret => secret.name)
}

// The same for a command, where a passphrase may be spread over several arguments.
pub fn Secrets.found_in_arguments(self, arguments: [List<u8>]) -> List<List<u8>> {
  claim result.is_empty() == are_clean(arguments, self)

  @found_in(arguments.join(" "))
}

pub spec fn is_clean(text: [u8], secrets: Secrets) -> Bool {
  every secret in secrets.variables { secret.value.size < 6 or not text.contains(secret.value) }
}

pub spec fn are_clean(arguments: [[u8]], secrets: Secrets) -> Bool {
  is_clean(arguments.join(" "), secrets)
    and every argument in arguments { is_clean(argument, secrets) }
}

// Puts <NAME> in place of each secret's value.
pub fn Secrets.mask(self, text: [u8]) -> List<u8> {
  claim is_clean(result, self)
  claim if is_clean(text, self) { result == text }

  if @found_in(text).is_empty() { return copy text }
  masked = @label(text)

  // A label can spell a secret itself, as it does for DB_PASSWORD=PASSWORD.
  if @found_in(masked).is_empty() { masked } else { copy withheld }
}

// A secret that was spread over several arguments becomes one.
pub fn Secrets.mask_arguments(self, arguments: [List<u8>]) -> List<List<u8>> {
  claim are_clean(result, self)
  claim if are_clean(arguments, self) { result == arguments }

  if @found_in_arguments(arguments).is_empty() { return copy arguments }
  masked = @label(arguments.join([0])).split(0).map(argument => @mask(argument))
  if @found_in_arguments(masked).is_empty() { masked } else { [copy withheld] }
}

// A NUL, which ends an argument, can stand for the spaces in a value.
fn Secrets.label(self, text: [u8]) -> List<u8> {
  var labeled = copy text
  for secret in @variables {
    if not is_traced(secret) { continue }
    name = concat(["<", secret.name, ">"])
    labeled = labeled.replace(secret.value, name).replace(secret.value.replace(" ", [0]), name)
  }

  labeled
}

fn is_traced(secret: Variable) -> Bool { secret.value.size >= min_traced_size }

fn looks_secret(variable: Variable) -> Bool {
  name = variable.name.upper_ascii()
  is_location = variable.value.starts_with("/")
    and (name == "PWD".bytes or location_endings.any(ending => name.ends_with(ending)))
  (is_secret_name(name) and not is_location) or is_secret_value(variable.value)
}

fn is_secret_name(name: [u8]) -> Bool {
  secret_fragments.any(fragment => name.contains(fragment))
    or secret_prefixes.any(prefix => name.starts_with(prefix))
    or name.split_in(non_letters).any(word => {
      secret_endings.any(ending => word.ends_with(ending))
        or secret_words.any(each => each.bytes == word)
    })
}

fn is_secret_value(value: [u8]) -> Bool {
  upper = value.upper_ascii()
  token_prefixes.any(prefix => value.starts_with(prefix))
    or value_fragments.any(fragment => upper.contains(fragment))
    or value.split_bytes("://")[1..].any(address => has_login(address))
}

// A token may stand alone before the @, as in https://TOKEN@github.com. A password may have a slash
// in it, so an @ counts after one too, if there's a colon before it.
fn has_login(address: [u8]) -> Bool {
  (before, some(_)) = address.cut('@') else return false
  before.has(':') or not before.has('/')
}
