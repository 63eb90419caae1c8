// The steps of a changeover, in order.
import codec
import io
import json
import time
import ./config { Config }
import ./crawler { Crawler }
import ./groups { Groups }
import ./losses { Census }
import ./rebuild { Rebuild }
import ./report
import ./search { FreshIndex, LiveEntry, Server }
import ./service { Problem }
import ./trials { Comparison, Hit, Outcome, Trial }

// Each replay is shorter than the last, but a busy crawler may never leave one empty.
const max_replays = 3

// The ways in which a changeover can fall short. A bare Problem means that nothing was switched.
pub type Setback =
  | essential_missing
  | empty_index
  | too_many_lost
  | switched_but_behind(Problem)
  | switched_but_unchecked(Problem)
  | switched_but_essential_missing
  | switched_but_empty
  | switched_but_too_many_lost

// Whether the live index was looked up, and `index` has neither its name nor the public one.
spec fn is_beside_live(index: FreshIndex, public_name: Str) -> Bool {
  any Server.live_index(_, alias) returned live {
    alias == public_name and index.name != live and index.name != alias
  }
}

// Its claims are in the order of the rules in NOTES.md.
pub fn run(config: Config, crawler: Crawler, server: Server, is_dry_run: Bool, lost_file: Path?) {
  // The command's options are obeyed: a dry run never switches, and a --lost file is saved first.
  claim if is_dry_run { Server.switch never called }
  claim before Server.switch(_, _, _, _) {
    config.limits() is none or lost_file is none or io.save_or_print returned _
  }

  // **Rule 4.** The switch is only asked for once the trials have passed.
  claim before Server.switch(_, _, _, _) { last trials.all_pass returned true }

  // **Rule 4.** Every saved trial is judged, with all of its essential addresses.
  claim before trials.all_pass(outcomes) {
    outcomes.size == config.trials.size and every at, trial in config.trials {
      outcomes[at].essential.map(hit => hit.url) == trial.essential
    }
  }

  // **Rule 4.** The index that's switched to is the one in which every trial found its essentials.
  claim before Server.switch(_, _, _, target) {
    any build returned built {
      every trial in config.trials { has_passed(trial, config, target.name, built.groups) }
    }
  }

  // **Rule 4.** The index doesn't change between its first trial and the switch.
  claim before Server.write(_, _, _) { Server.find never called or Server.switch returned _ }

  // **Rule 4.** The switch is only refused for a missing result if a trial failed.
  claim if fails Setback(:essential_missing) { last trials.all_pass returned false }

  // **Rule 4.** The index that's left under the public name had entries and passed every trial.
  claim if succeeds and not is_dry_run {
    any finish(_, _, _, _, left) returned _ {
      Server.switch(fresh: left.index) returned _
        and has_entries(left.index.name)
        and every trial in config.trials { has_passed(trial, config, left.index.name, left.groups) }
    }
  }

  // **Rules 4 and 11.** `finish` checks the index that it leaves. A later write would make that
  // check, and the claims here that rest on it, say nothing about what's public.
  claim before Server.write(_, _, _) { finish never returned _ }

  // **Rule 5.** The live index is left alone. Apart from the switch, all other calls only read.
  claim before Server.create_index(_, name, _, live, _) {
    Server.live_index(_, config.public_name) returned live and name != config.public_name
  }

  claim before Server.write(_, index, _) { is_beside_live(index, config.public_name) }
  claim before Server.refresh(_, index) { is_beside_live(index, config.public_name) }
  claim before Server.remove_name(_, _, index) { is_beside_live(index, config.public_name) }

  // **Rule 5.** The name moves from the live index to one that isn't empty, and in which the server
  // counted an entry for each group.
  claim before Server.switch(_, alias, from, target) {
    alias == config.public_name
      and Server.live_index(_, alias) returned from
      and any build returned built {
        any Server.count(_, index) returned count {
          index == target.name and count > 0 and count == built.groups.entries.size
        }
      }
  }

  // **Rule 6.** Success means a switch, and no failure after one passes for a failure before it.
  claim if succeeds and not is_dry_run { Server.switch returned _ }
  claim if fails Problem(_) { Server.switch never returned _ }

  // **Rule 7.** No entry is written until the index is known not to have the public name.
  claim before Server.write(_, filled, _) {
    Server.create_index(public_name: config.public_name) returned filled
  }

  // **Rule 8.** Every write after the switch is made with the care that a public index needs.
  claim before Rebuild.update_index(_, _, is_public) { is_public or Server.switch never called }
  claim never uses Server.write except [Rebuild.update_index]

  // **Rule 10.** The live entries are read once, before the copy, and only if there are limits.
  claim before Server.read_all(_, _) {
    config.limits() is not none and Server.read_all never called and build never called
  }

  // **Rules 10 and 11.** The name only moves from an index that was read whole, to one that's
  // within the limits.
  claim before Server.switch(_, _, from, target) {
    config.limits() is none
      or any Server.read_all(_, index) returned found {
        index == from and any build returned built {
          built.index == target and is_within_limits(config, found, built)
        }
      }
  }

  // **Rule 11.** The index that's left under the public name is within them too.
  claim if succeeds and not is_dry_run and config.limits() is not none {
    any Server.read_all returned found {
      any finish(_, _, _, _, left) returned _ {
        Server.switch(fresh: left.index) returned _ and is_within_limits(config, found, left)
      }
    }
  }

  live = server.live_index(config.public_name)
  Console.print("{config.public_name} points at {live}, which has {entries(server.count(live))}.")

  // These are read before the copy, so that a page that's added meanwhile isn't called lost.
  live_entries = if config.limits() is none { [] } else { server.read_all(live) }
  var fresh = build(config, crawler, server, live)

  comparisons = compare_all(config, server, live, fresh)
  print_all(report.lines(comparisons))
  census = count_losses(config, live_entries, fresh)
  if census is some(counted) {
    print_all(report.census_lines(counted))
    if lost_file is some(file) { save_losses(file, counted) }
  }

  outcomes = comparisons.map(trial => trial.fresh)
  if not trials.all_pass(outcomes) { fail Setback.essential_missing }
  if fresh.groups.entries.is_empty() { fail Setback.empty_index }
  if census is some(counted) and counted.is_over() { fail Setback.too_many_lost }
  if is_dry_run {
    return Console.print("The trials passed. This is a dry run, so nothing was switched.")
  }

  server.switch(config.public_name, live, fresh.index)
  Console.print("Switched {config.public_name} to {fresh.index.name}, and kept {live}.")
  finish(config, crawler, server, live_entries, edit fresh)
}

fn print_all(lines: [Text]) {
  for line in lines { Console.print(line) }
}

fn entries(count: Int) -> Text { count.with_noun("entry", "entries") }

// ## Building the new index

fn build(config: Config, crawler: Crawler, server: Server, live: Str) -> Rebuild {
  // **Rule 7.** An index is only filled once it's known not to have the public name.
  claim before rebuild.start(_, _, filled, _) {
    Server.create_index(public_name: config.public_name) returned filled
  }

  claim before rebuild.start(_, _, _, processing) { processing == config.processing }
  claim if succeeds { result.is_collapsed() }
  claim if succeeds {
    result.index.name != live and result.index.name != config.public_name
  }

  claim if succeeds {
    any Server.count(_, index) returned count {
      index == result.index.name and count == result.groups.entries.size
    }
  }

  name = fresh_name(config.public_name)
  Console.print("Building {name}.")
  index = server.create_index(name, config.index_definition(), live, config.public_name)
  var fresh = rebuild.start(crawler, server, index, config.processing)
  Console.print("Copied {fresh.page_count().with_noun("page", "pages")}.")

  var replayed = 0
  for _ in 0..max_replays {
    invariant fresh.is_collapsed()

    count = fresh.catch_up(crawler, is_public: false)
    if count == 0 { break }
    replayed += count
  }

  Console.print("Replayed {replayed.with_noun("change", "changes")}.")
  if config.processing.obey_noindex {
    passed_over = fresh.passed_over_count().with_noun("page", "pages")
    Console.print("Passed over {passed_over} marked noindex.")
  }

  expected = fresh.groups.entries.size
  actual = server.count(name)
  if actual != expected {
    fail Problem { message: "{name} has {entries(actual)}, but should have {expected}" }
  }

  duplicates = fresh.duplicate_count().with_noun("duplicate", "duplicates")
  Console.print("The new index has {entries(expected)}, after collapsing {duplicates}.")
  fresh
}

// The time makes the names sort by age, and the random part keeps two runs apart.
fn fresh_name(public_name: Str) -> Text {
  claim result != public_name

  stamp = time.format(Clock.now()).cut('.').0.replace("-", "").replace(":", "").replace("T", "-")
  "{public_name}-{stamp}-{codec.hex(Random.bytes(4))}"
}

// ## Running the trials

// Whether `index` was searched as the plan says for this trial, and gave every essential page.
spec fn has_passed(trial: Trial, config: Config, index: Str, groups: Groups) -> Bool {
  any Server.find(_, searched, query, fields, top) returned found {
    searched == index
      and query == trial.query
      and fields == config.search_fields
      and top == trial.top
      and every needed in trial.essential {
        any url in found {
          trials.is_same_page(url, needed, groups, config.processing.ignored_parameters)
        }
      }
  }
}

// Whether `hits` is what a search of `index` returned, when it was made as the plan says.
spec fn was_found(hits: [Hit], trial: Trial, config: Config, index: Str, groups: Groups) -> Bool {
  any Server.find(_, searched, query, fields, top) returned found {
    searched == index
      and query == trial.query
      and fields == config.search_fields
      and top == trial.top
      and hits
        == found.map(url => trials.identify(url, groups, config.processing.ignored_parameters))
  }
}

// Whether `outcome` has all of the trial's essential addresses, and only passes if the index gave
// them.
spec fn is_outcome_of(outcome: Outcome, trial: Trial, config: Config, fresh: Rebuild) -> Bool {
  outcome.essential.map(hit => hit.url) == trial.essential
    and (not outcome.missing_essentials().is_empty()
      or has_passed(trial, config, fresh.index.name, fresh.groups))
}

// Runs every trial on both indexes.
fn compare_all(config: Config, server: Server, live: Str, fresh: Rebuild) -> List<Comparison> {
  claim if succeeds {
    result.size == config.trials.size
      and every at, trial in config.trials { is_outcome_of(result[at].fresh, trial, config, fresh) }
  }

  var comparisons = List<Comparison>()
  for done, trial in config.trials {
    invariant comparisons.size == done

    comparisons.push(compare(trial, config, server, live, fresh))
  }

  comparisons
}

fn compare(trial: Trial, config: Config, server: Server, live: Str, fresh: Rebuild) -> Comparison {
  claim if succeeds { was_found(result.live, trial, config, live, fresh.groups) }
  claim if succeeds {
    was_found(result.fresh.found, trial, config, fresh.index.name, fresh.groups)
  }

  claim if succeeds { is_outcome_of(result.fresh, trial, config, fresh) }

  before = find_hits(trial, config, server, live, fresh.groups)
  Comparison { live: before, fresh: try_one(trial, config, server, fresh) }
}

// Runs every trial on the fresh index alone.
fn try_all(config: Config, server: Server, fresh: Rebuild) -> List<Outcome> {
  claim if succeeds {
    result.size == config.trials.size
      and every at, trial in config.trials { is_outcome_of(result[at], trial, config, fresh) }
  }

  var outcomes = List<Outcome>()
  for done, trial in config.trials {
    invariant outcomes.size == done

    // Later searches don't undo an earlier outcome. The prover is slow to find that by itself.
    invariant every at in 0..done {
      is_outcome_of(outcomes[at], config.trials[at], config, fresh)
    }

    outcomes.push(try_one(trial, config, server, fresh))
  }

  outcomes
}

fn try_one(trial: Trial, config: Config, server: Server, fresh: Rebuild) -> Outcome {
  claim if succeeds { is_outcome_of(result, trial, config, fresh) }
  claim if succeeds {
    was_found(result.found, trial, config, fresh.index.name, fresh.groups)
  }

  ignored = config.processing.ignored_parameters
  Outcome {
    query: trial.query,
    essential: trial.essential.map(url => trials.identify(url, fresh.groups, ignored)),
    found: find_hits(trial, config, server, fresh.index.name, fresh.groups),
  }
}

fn find_hits(
  trial: Trial,
  config: Config,
  server: Server,
  index: Str,
  groups: Groups,
) -> List<Hit> {
  claim if succeeds { was_found(result, trial, config, index, groups) }

  found = server.find(index, trial.query, config.search_fields, trial.top)
  found.map(url => trials.identify(url, groups, config.processing.ignored_parameters))
}

// ## Counting the lost entries

// Whether `fresh` loses no more of these entries than the plan allows.
spec fn is_within_limits(config: Config, live_entries: [LiveEntry], fresh: Rebuild) -> Bool {
  limits = config.limits() else return true
  losses.is_within(fresh.judge(live_entries), limits)
}

// Returns none if the plan sets no limits.
fn count_losses(config: Config, live_entries: [LiveEntry], fresh: Rebuild) -> Census? {
  claim (result is some(census) and census.is_over())
    == not is_within_limits(config, live_entries, fresh)

  limits = try config.limits()
  losses.count(fresh.judge(live_entries), limits)
}

// Returns the count only if it's over the plan's limits.
fn excess_losses(config: Config, live_entries: [LiveEntry], fresh: Rebuild) -> Census? {
  claim (result is none) == is_within_limits(config, live_entries, fresh)

  census = try count_losses(config, live_entries, fresh)
  if census.is_over() { census } else { none }
}

fn save_losses(file: Path, census: Census) {
  io.save_or_print(
    file,
    add => for loss in census.losses { add("{json.encode(loss)}\n") },
  ) catch e {
    fail Problem { message: "can't list the lost entries: {e}" }
  }
}

// ## After the switch

// Whether the server counted at least one entry in `index`.
spec fn has_entries(index: Str) -> Bool {
  any Server.count(_, counted) returned count { counted == index and count > 0 }
}

// Replays what the crawler changed during the trials, which can only have reached the old index.
// A removed page mustn't stay public, so the replay goes ahead whatever it takes away.
fn finish(
  config: Config,
  crawler: Crawler,
  server: Server,
  live_entries: [LiveEntry],
  edit fresh: Rebuild,
) {
  spec name = (old fresh).index.name

  // **Rule 4.** Either the index is as it was tried, or it has passed again since its last write.
  claim before Server.write(_, _, _) { Server.find never called and Server.count never called }
  claim if succeeds {
    (Server.write never called and identical(fresh.groups, (old fresh).groups))
      or (has_entries(name)
        and every trial in config.trials { has_passed(trial, config, name, fresh.groups) })
  }

  // **Rule 11.** A replay that takes the loss over the limits isn't a success.
  claim if succeeds and is_within_limits(config, live_entries, old fresh) {
    is_within_limits(config, live_entries, fresh)
  }

  claim before Server.write(_, index, _) { index == (old fresh).index }
  claim before Server.refresh(_, index) { index == (old fresh).index }
  claim if succeeds and (old fresh).is_collapsed() { fresh.is_collapsed() }
  claim never fails Setback(:essential_missing)
  claim if fails Setback(:switched_but_essential_missing) { last trials.all_pass returned false }

  changes = fresh.catch_up(crawler, is_public: true) catch problem {
    fail Setback.switched_but_behind(problem)
  }

  Console.print("It's up to date with the crawler's version {fresh.position}.")
  if changes == 0 { return }

  excess = excess_losses(config, live_entries, fresh)
  (outcomes, count) = {
    (try_all(config, server, fresh), server.count(fresh.index.name))
  } catch problem {
    // A loss needs no server to count it, and another run would only count from the new index.
    census = excess else fail Setback.switched_but_unchecked(problem)
    print_all(report.unchecked_after_switch(problem.message, census))
    fail Setback.switched_but_too_many_lost
  }

  is_empty = count <= 0
  print_all(report.after_switch(outcomes, is_empty, excess))
  if not trials.all_pass(outcomes) { fail Setback.switched_but_essential_missing }
  if is_empty { fail Setback.switched_but_empty }
  if excess is not none { fail Setback.switched_but_too_many_lost }
}
