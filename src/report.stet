// Words the trials' outcomes for the user.
import printf
import ./trials { Outcome }

pub fn lines(outcomes: [Outcome]) -> List<Text> {
  var all = outcomes.flat_map(outcome => trial_lines(outcome))
  gained = outcomes.sum(outcome => outcome.gained().size)
  lost = outcomes.sum(outcome => outcome.lost().size)
  moved = outcomes.sum(outcome => outcome.moved().size)
  all.push("In all: {gained} gained, {lost} lost, {moved} moved.")

  // The addresses come from other people's pages, and mustn't be able to drive the terminal.
  all.map(line => printf.replace_control_chars(line))
}

// Returns a line for each essential result that the last replay took away.
pub fn losses_after_switch(outcomes: [Outcome]) -> List<Text> {
  outcomes.flat_map(outcome => {
    outcome.missing_essentials().map(hit => {
      printf.replace_control_chars(
        "After the switch, \"{outcome.query}\" no longer finds {hit.url}, which is essential."
      )
    })
  })
}

fn trial_lines(outcome: Outcome) -> List<Text> {
  var all: List<Text> = [
    "Trial \"{outcome.query}\": {outcome.live.size} found before, {outcome.fresh.size} now",
  ]
  for hit in outcome.gained() { all.push("  gained  {hit.url}") }
  for hit in outcome.lost() { all.push("  lost    {hit.url}") }
  for (before, after) in outcome.moved() { all.push("  moved   {before} -> {after}") }
  for hit in outcome.missing_essentials() { all.push("  FAILED  {hit.url} is essential") }
  all
}
