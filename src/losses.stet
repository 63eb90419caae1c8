// Counts the lost entries, by site and in all, and holds the counts against the plan's limits.
import format
import json { Json }
import ./addresses { Hosts }
import ./verdicts { Reason, Verdict }

pub type Percent = Int where 0 <= it <= 100
pub type EntryCount = Int where it >= 1

pub data Limits {
  total_percent: Percent = 5,
  site_percent: Percent = 50,
  min_site_entries: EntryCount = 10,
  excused_hosts: Hosts = Hosts.empty(),
  unknown_keys: format.Flat<Map<Text, json.RawJson>> = format.Flat(Map()),  // kept to be named
}

pub data Tally { lost: Int = 0, entries: Int = 0 }

fn Tally.add(edit self, verdict: Verdict) {
  @entries += 1
  if verdict.loss is not none { @lost += 1 }
}

fn Tally.exceeds(self, percent: Percent) -> Bool { 100 * @lost > percent * @entries }

pub data Loss { url: Text, why: Reason }
pub Loss is Json

pub type Census {
  limits: Limits,
  pub readonly entries: Int,
  pub readonly losses: List<Loss>,
  pub readonly sites: Map<Text, Tally>,
  pub readonly not_excused: Tally,
}

pub fn count(verdicts: [Verdict], limits: Limits) -> Census {
  var sites = Map<Text, Tally>(), not_excused = Tally {}, losses = List<Loss>()
  for verdict in verdicts {
    sites.get_or_insert(verdict.site, Tally {}).add(verdict)
    if not limits.excused_hosts.has(verdict.site) { not_excused.add(verdict) }
    if verdict.loss is some(why) { losses.push(Loss { url: verdict.url, why }) }
  }

  losses.sort_by(loss => (loss.url[..], loss.why.name))
  Census { limits, entries: verdicts.size, losses, sites, not_excused }
}

pub fn Census.is_excused(self, site: Str) -> Bool { @limits.excused_hosts.has(site) }

pub fn Census.is_site_over(self, site: Str) -> Bool {
  @sites.get(site) is some(tally)
    and not @is_excused(site)
    and tally.entries >= @limits.min_site_entries
    and tally.exceeds(@limits.site_percent)
}

pub fn Census.is_total_over(self) -> Bool { @not_excused.exceeds(@limits.total_percent) }

pub fn Census.is_over(self) -> Bool {
  @is_total_over() or @sites.any((site, _) => @is_site_over(site))
}
