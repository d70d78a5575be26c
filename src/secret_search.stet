// Looks for secrets in all that was surveyed. src/secrets.stet says what counts as one.
import unix { Process }
import ./environment { Environment, Variable }
import ./jobs
import ./notes { Note }
import ./overrides { Overrides }
import ./secrets { Secrets }
import ./surveys { Observation, Survey }

// A secret that shows in one place is hidden everywhere. It may be an argument of a command such
// as sudo, whose own environment can't be read.
pub fn in_survey(survey: Survey, given: Overrides) -> Secrets {
  claim if survey.own_environment is some(own) { result.covers(own, given) }

  claim every seen in survey.observations {
    every found in seen.environments() { result.covers(found, given) }
  }

  // A variable that she named is just as secret when it's an argument, as in `sudo KEY=x cmd`.
  claim every argument in survey.arguments() {
    if argument.cut('=') is (name, some(value)) and given.secret.has(name) {
      result.variables.has(Variable { name, value })
    }
  }

  // Or when it's in a note.
  claim every seen in survey.observations {
    if seen.stored is :found(note) { note.is_covered(result, given) }
  }

  assigned = survey.arguments().filter_map(each => secrets.assignment(each, given))
  noted = note_environments(survey, given)
  known = survey.observations.flat_map(seen => left_out_by_note(seen, given))
  secrets.find(survey.environments() + assigned + noted, given, known)
}

// Returns the secrets that a recording of just this terminal would find, if it had this note.
pub fn beside(terminal: jobs.Terminal, note: Note, own_environment: Environment?) -> Secrets {
  claim if succeeds { note.is_covered(result, note.overrides) }
  claim if succeeds and own_environment is some(own) { result.covers(own, note.overrides) }

  // A job that's this tool alone is left out, since its arguments are the note's words, which the
  // note knows how to read. Any other program of its pipeline may have a secret, so that job stays.
  own_pid = Process.pid()
  searched = terminal.jobs.filter(job => not job.is_only(own_pid))
  var seen = surveys.observe(jobs.Terminal { ..terminal, jobs: searched }, none)
  seen.stored = :found(note)
  in_survey(Survey { observations: [seen], own_pid, own_environment }, note.overrides)
}

fn note_environments(survey: Survey, given: Overrides) -> List<Environment> {
  claim every seen in survey.observations {
    if seen.stored is :found(note) { note.is_among(result) }
  }

  var all = List<Environment>()
  for seen in survey.observations {
    if seen.stored is :found(note) { all += note.environments(given) }
  }

  all
}

// What a note's --secret left out mustn't come back by way of a command in that terminal.
fn left_out_by_note(seen: Observation, given: Overrides) -> List<Variable> {
  standing = seen.stored.note()?.overrides.yielding_to(given) else return []
  if standing.secret.is_empty() { return [] }
  arguments = seen.members().flat_map(member => member.arguments)
  (seen.environments() + arguments.filter_map(each => secrets.assignment(each, standing)))
    .flat_map(found => found.variables())
    .filter(variable => standing.secret.has(variable.name))
}
