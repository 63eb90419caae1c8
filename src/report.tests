import ./addresses { Hosts }

fn hit(url: Str, group: u8) -> trials.Hit { trials.Hit { url, identity: :group([group; 32]) } }

test "each kind of difference has a line, with nothing that could drive a terminal" {
  comparison = Comparison {
    live: [hit("a", 1), hit("b", 2), hit("c", 3), hit("b2", 2)],
    fresh: Outcome {
      query: "rye",
      essential: [hit("c", 3)],
      found: [hit("a", 1), hit("b2", 2), hit("d\u{1b}\n", 4)],
    },
  }

  expect lines([comparison]) == [
    "Trial \"rye\": 4 found before, 3 now",
    "  gained  d\u{fffd}\u{fffd}",
    "  lost    c",
    "  moved   b -> b2",
    "  FAILED  c is essential",
    "In all: 1 gained, 1 lost, 1 moved.",
  ]
}

test "missing essentials are in the plan's order, with nothing that could drive a terminal" {
  essential = [hit("c\n", 3), hit("a", 1), hit("b", 2)]
  outcomes = [
    Outcome { query: "rye\u{1b}", essential, found: [hit("a2", 1)] },
    Outcome { query: "oats", essential: [hit("b", 2)], found: [] },
  ]

  expect after_switch(outcomes, is_empty: false, excess: none) == [
    "After the switch, \"rye\u{fffd}\" no longer finds c\u{fffd}, which is essential.",
    "After the switch, \"rye\u{fffd}\" no longer finds b, which is essential.",
    "After the switch, \"oats\" no longer finds b, which is essential.",
  ]
}

fn entries(site: Str, count: Int, loss: Reason?) -> List<verdicts.Verdict> {
  List.filled(count, verdicts.Verdict { url: site, site, loss })
}

test "an empty live index has lost nothing" {
  expect census_lines(losses.count([], losses.Limits {}))
    == ["Live entries lost: 0 of 0 (0 gone, 0 merged, 0 emptied).", "  total not excused: 0 of 0"]
}

test "the sites that lost anything are listed, most lost first and then by name" {
  all = entries("cy", 2, :merged)
    + entries("bob", 2, :emptied)
    + entries("ann", 5, none)
    + entries("dee", 1000, :gone)
  limits = losses.Limits { excused_hosts: Hosts.of(["dee", "ann"]) else panic("these are hosts") }
  expect census_lines(losses.count(all, limits)) == [
    "Live entries lost: 1,004 of 1,009 (1,000 gone, 2 merged, 2 emptied).",
    "  dee: 1,000 of 1,000, excused",
    "  bob: 2 of 2",
    "  cy: 2 of 2",
    "  total not excused: 4 of 4, over the limit",
  ]
}

test "after the first 20 sites, only those that are over are listed" {
  var all = List<verdicts.Verdict>()
  for n in 1..=23 {
    site = n.zero_pad(2)
    all += entries(site, 1, :gone) + entries(site, if n == 22 { 0 } else { 1 }, none)
  }

  limits = losses.Limits { total_percent: 100, min_site_entries: 1 }
  expect census_lines(losses.count(all, limits))[20..]
    == ["  20: 1 of 2", "  22: 1 of 1, over the limit", "  total not excused: 23 of 45"]
}
