// Words the trials' outcomes and the count of lost entries for the user.
import printf
import ./losses { Census, Tally }
import ./trials { Comparison, Outcome }
import ./verdicts { Reason }

// Beyond these, a site is only listed if it's over the limit.
const listed_sites = 20

// ## The trials

pub fn lines(comparisons: [Comparison]) -> List<Text> {
  var all = comparisons.flat_map(trial => trial_lines(trial))
  gained = comparisons.sum(trial => trial.gained().size)
  lost = comparisons.sum(trial => trial.lost().size)
  moved = comparisons.sum(trial => trial.moved().size)
  all.push("In all: {gained} gained, {lost} lost, {moved} moved.")

  // The addresses come from other people's pages, and mustn't be able to drive the terminal.
  all.map(line => printf.replace_control_chars(line))
}

fn trial_lines(trial: Comparison) -> List<Text> {
  var all: List<Text> = [
    "Trial \"{trial.fresh.query}\": {trial.live.size} found before, {trial.fresh.found.size} now",
  ]
  for hit in trial.gained() { all.push("  gained  {hit.url}") }
  for hit in trial.lost() { all.push("  lost    {hit.url}") }
  for (before, after) in trial.moved() { all.push("  moved   {before} -> {after}") }
  for hit in trial.fresh.missing_essentials() { all.push("  FAILED  {hit.url} is essential") }
  all
}

// ## Lost entries

pub fn census_lines(census: Census) -> List<Text> {
  reasons = Reason.all.map(reason => {
    "{census.losses.count(loss => loss.why == reason).with_commas()} {reason.name}"
  })

  whole = Tally { lost: census.losses.size, entries: census.entries }
  var all: List<Text> = ["Live entries lost: {share(whole)} ({reasons.join(", ")})."]

  var losing =
    census.sites.filter_map((site, tally) => if tally.lost > 0 { (copy site, tally) } else { none })
  losing.sort_by(((site, tally)) => (-tally.lost, site[..]))
  for at, (site, tally) in losing {
    is_over = census.is_site_over(site)
    mark = if census.is_excused(site) { ", excused" } else { limit_mark(is_over) }
    if at < listed_sites or is_over { all.push("  {site}: {share(tally)}{mark}") }
  }

  all.push("  total not excused: {share(census.not_excused)}{limit_mark(census.is_total_over())}")
  all
}

fn share(tally: Tally) -> Text {
  "{tally.lost.with_commas()} of {tally.entries.with_commas()}"
}

fn limit_mark(is_over: Bool) -> Str {
  if is_over { ", over the limit" } else { "" }
}

// ## After the switch

// Says what's wrong with the index that the last replay left, if anything is. `excess` is the count
// of lost entries, if that's over the limits.
pub fn after_switch(outcomes: [Outcome], is_empty: Bool, excess: Census?) -> List<Text> {
  var all = outcomes.flat_map(outcome => missing_essential_lines(outcome))
  if is_empty { all.push("After the switch, the index is empty.") }
  if excess is some(census) { all += excess_lines(census) }
  all
}

// The same, if the server couldn't be asked but the loss is known to be over the limits.
pub fn unchecked_after_switch(reason: Str, excess: Census) -> List<Text> {
  [printf.replace_control_chars("After the switch, the index couldn't be checked: {reason}")]
    + excess_lines(excess)
}

fn missing_essential_lines(outcome: Outcome) -> List<Text> {
  outcome.missing_essentials().map(hit => {
    printf.replace_control_chars(
      "After the switch, \"{outcome.query}\" no longer finds {hit.url}, which is essential."
    )
  })
}

fn excess_lines(excess: Census) -> List<Text> { ["After the switch:"] + census_lines(excess) }
