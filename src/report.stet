// Words the trials' outcomes and the count of lost entries for the user.
import printf
import ./losses { Census, Tally }
import ./trials { Outcome }
import ./verdicts { Reason }

// Beyond these, a site is only listed if it's over the limit.
const listed_sites = 20

pub fn lines(outcomes: [Outcome]) -> List<Text> {
  var all = outcomes.flat_map(outcome => trial_lines(outcome))
  gained = outcomes.sum(outcome => outcome.gained().size)
  lost = outcomes.sum(outcome => outcome.lost().size)
  moved = outcomes.sum(outcome => outcome.moved().size)
  all.push("In all: {gained} gained, {lost} lost, {moved} moved.")

  // The addresses come from other people's pages, and mustn't be able to drive the terminal.
  all.map(line => printf.replace_control_chars(line))
}

// Returns a line for each essential result that the last replay took away.
pub fn losses_after_switch(outcomes: [Outcome]) -> List<Text> {
  outcomes.flat_map(outcome => {
    outcome.missing_essentials().map(hit => {
      printf.replace_control_chars(
        "After the switch, \"{outcome.query}\" no longer finds {hit.url}, which is essential."
      )
    })
  })
}

pub fn unchecked_after_switch(reason: Str) -> Text {
  printf.replace_control_chars("After the switch, the index couldn't be checked: {reason}")
}

fn trial_lines(outcome: Outcome) -> List<Text> {
  var all: List<Text> = [
    "Trial \"{outcome.query}\": {outcome.live.size} found before, {outcome.fresh.size} now",
  ]
  for hit in outcome.gained() { all.push("  gained  {hit.url}") }
  for hit in outcome.lost() { all.push("  lost    {hit.url}") }
  for (before, after) in outcome.moved() { all.push("  moved   {before} -> {after}") }
  for hit in outcome.missing_essentials() { all.push("  FAILED  {hit.url} is essential") }
  all
}

pub fn census_lines(census: Census) -> List<Text> {
  reasons = Reason.all.map(reason => {
    "{census.losses.count(loss => loss.why == reason).with_commas()} {reason.name}"
  })

  whole = Tally { lost: census.losses.size, entries: census.entries }
  var all: List<Text> = ["Live entries lost: {share(whole)} ({reasons.join(", ")})."]

  var losing =
    census.sites.filter_map((site, tally) => if tally.lost > 0 { (copy site, tally) } else { none })
  losing.sort_by(((site, tally)) => (-tally.lost, site[..]))
  for at, (site, tally) in losing {
    is_over = census.is_site_over(site)
    mark = if census.is_excused(site) { ", excused" } else { limit_mark(is_over) }
    if at < listed_sites or is_over { all.push("  {site}: {share(tally)}{mark}") }
  }

  all.push("  total not excused: {share(census.not_excused)}{limit_mark(census.is_total_over())}")
  all
}

fn share(tally: Tally) -> Text {
  "{tally.lost.with_commas()} of {tally.entries.with_commas()}"
}

fn limit_mark(is_over: Bool) -> Str {
  if is_over { ", over the limit" } else { "" }
}
