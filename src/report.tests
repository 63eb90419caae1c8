fn hit(url: Str, group: u8) -> trials.Hit { trials.Hit { url, identity: :group([group; 32]) } }

test "each kind of difference has a line, with nothing that could drive a terminal" {
  outcome = Outcome {
    query: "rye",
    essential: [hit("c", 3)],
    live: [hit("a", 1), hit("b", 2), hit("c", 3), hit("b2", 2)],
    fresh: [hit("a", 1), hit("b2", 2), hit("d\u{1b}\n", 4)],
  }

  expect lines([outcome]) == [
    "Trial \"rye\": 4 found before, 3 now",
    "  gained  d\u{fffd}\u{fffd}",
    "  lost    c",
    "  moved   b -> b2",
    "  FAILED  c is essential",
    "In all: 1 gained, 1 lost, 1 moved.",
  ]
}
