// Returns a terminal in /thesis with no note. `members` are those of its one job, if it has one.
pub fn made_up(terminal: jobs.Terminal, baseline: Environment, members: [Sighting]) -> Observation {
  Observation {
    terminal,
    by_job: terminal.jobs.map(job => JobSighting { job, members }),
    folder: "/thesis".bytes,
    project_root: "/thesis".bytes,
    baseline,
    inner_shells: [],
    other_environments: [],
    stored: :absent,
  }
}
