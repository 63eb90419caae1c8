fn hit(url: Str, group: u8) -> trials.Hit { trials.Hit { url, identity: :group([group; 32]) } }

test "each kind of difference has a line, with nothing that could drive a terminal" {
  outcome = Outcome {
    query: "rye",
    essential: [hit("c", 3)],
    live: [hit("a", 1), hit("b", 2), hit("c", 3), hit("b2", 2)],
    fresh: [hit("a", 1), hit("b2", 2), hit("d\u{1b}\n", 4)],
  }

  expect lines([outcome]) == [
    "Trial \"rye\": 4 found before, 3 now",
    "  gained  d\u{fffd}\u{fffd}",
    "  lost    c",
    "  moved   b -> b2",
    "  FAILED  c is essential",
    "In all: 1 gained, 1 lost, 1 moved.",
  ]
}

test "losses after the switch are in the plan's order, with nothing that could drive a terminal" {
  essential = [hit("c\n", 3), hit("a", 1), hit("b", 2)]
  outcomes = [
    Outcome { query: "rye\u{1b}", essential, live: [], fresh: [hit("a2", 1)] },
    Outcome { query: "oats", essential: [hit("b", 2)], live: [], fresh: [] },
  ]

  expect losses_after_switch(outcomes) == [
    "After the switch, \"rye\u{fffd}\" no longer finds c\u{fffd}, which is essential.",
    "After the switch, \"rye\u{fffd}\" no longer finds b, which is essential.",
    "After the switch, \"oats\" no longer finds b, which is essential.",
  ]
}
