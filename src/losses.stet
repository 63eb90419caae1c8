// Counts the lost entries, by site and in all, and holds the counts against the plan's limits.
import format
import json { Json }
import ./addresses { Hosts }
import ./verdicts { Reason, Verdict }

pub type Percent = Int where 0 <= it <= 100
pub type EntryCount = Int where it >= 1

pub data Limits {
  total_percent: Percent = 5,
  site_percent: Percent = 50,
  min_site_entries: EntryCount = 10,
  excused_hosts: Hosts = Hosts.empty(),
  unknown_keys: format.Flat<Map<Text, json.RawJson>> = format.Flat(Map()),  // kept to be named
}

// The limits, stated on the verdicts themselves, with none of the tallies.
pub spec fn is_within(verdicts: [Verdict], limits: Limits) -> Bool {
  excused = limits.excused_hosts
  judged = verdicts.count(each => not excused.has(each.site))
  lost = verdicts.count(each => not excused.has(each.site) and each.loss is not none)
  100 * lost <= limits.total_percent * judged and every site: Text {
    excused.has(site)
      or entries_of(site, verdicts) < limits.min_site_entries
      or 100 * lost_of(site, verdicts) <= limits.site_percent * entries_of(site, verdicts)
  }
}

spec fn entries_of(site: Str, verdicts: [Verdict]) -> Int {
  verdicts.count(each => each.site == site)
}

spec fn lost_of(site: Str, verdicts: [Verdict]) -> Int {
  verdicts.count(each => each.site == site and each.loss is not none)
}

pub data Tally { lost: Int = 0, entries: Int = 0 }

fn Tally.add(edit self, verdict: Verdict) {
  @entries += 1
  if verdict.loss is not none { @lost += 1 }
}

fn Tally.exceeds(self, percent: Percent) -> Bool { 100 * @lost > percent * @entries }

pub data Loss { url: Text, why: Reason }
pub Loss is Json

pub type Census {
  limits: Limits,
  pub readonly entries: Int,
  pub readonly losses: List<Loss>,
  pub readonly sites: Map<Text, Tally>,
  pub readonly not_excused: Tally,
}

pub fn count(verdicts: [Verdict], limits: Limits) -> Census {
  // **Rule 10.** Each entry is counted once in all, and once for its site.
  claim result.entries == verdicts.size
  claim result.losses.size == verdicts.count(each => each.loss is not none)
  claim every site: Text {
    tally = result.sites.get(site) else Tally {}
    tally.entries == entries_of(site, verdicts) and tally.lost == lost_of(site, verdicts)
  }

  // **Rule 11.** It's over just if a limit is broken.
  claim result.is_over() == not is_within(verdicts, limits)

  // An index that loses nothing is never refused, and one that loses everything needs my consent.
  claim if result.losses.is_empty() { not result.is_over() }
  claim if result.losses.size == verdicts.size and not result.is_over() {
    limits.total_percent == 100 or verdicts.all(each => limits.excused_hosts.has(each.site))
  }

  var sites = Map<Text, Tally>(), not_excused = Tally {}, losses = List<Loss>()
  for at, verdict in verdicts {
    invariant not_excused.entries
      == verdicts[..at].count(each => not limits.excused_hosts.has(each.site))
    invariant not_excused.lost == verdicts[..at].count(
      each => not limits.excused_hosts.has(each.site) and each.loss is not none
    )
    invariant every site: Text {
      tally = sites.get(site) else Tally {}
      tally.entries == entries_of(site, verdicts[..at])
        and tally.lost == lost_of(site, verdicts[..at])
    }

    sites.get_or_insert(verdict.site, Tally {}).add(verdict)
    if not limits.excused_hosts.has(verdict.site) { not_excused.add(verdict) }
    if verdict.loss is some(why) { losses.push(Loss { url: verdict.url, why }) }
  }

  losses.sort_by(loss => (loss.url[..], loss.why.name))
  Census { limits, entries: verdicts.size, losses, sites, not_excused }
}

pub fn Census.is_excused(self, site: Str) -> Bool { @limits.excused_hosts.has(site) }

pub fn Census.is_site_over(self, site: Str) -> Bool {
  @sites.get(site) is some(tally)
    and not @is_excused(site)
    and tally.entries >= @limits.min_site_entries
    and tally.exceeds(@limits.site_percent)
}

pub fn Census.is_total_over(self) -> Bool { @not_excused.exceeds(@limits.total_percent) }

pub fn Census.is_over(self) -> Bool {
  @is_total_over() or @sites.any((site, _) => @is_site_over(site))
}
