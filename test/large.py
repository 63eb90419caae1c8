#!/usr/bin/env python3
"""Runs the built program over real sockets, on the demo's web and SITES more sites."""
import json

import harness
from harness import servers

crawler, search = servers.small_web()
expected, _ = harness.crawl_mirrored_sites(crawler, change=lambda html: None)  # None is a removal.
expected |= {"https://ann.example/rye", "https://archive.example/bob/scope"}

for url, html in [
    ("https://huge.example/", "word " * 4_000_000),
    ("https://tangled.example/", "<div>" * 200_000 + "</span>" * 200_000 + "deep"),
    ("https://crossed.example/", "<b>" * 200_000 + "<div>" * 200_000 + "</b>" * 200_000),
    ("https://bold.example/", "<p>" + "<b>" * 200_000 + "<p>bold" * 200_000),
    ("https://forms.example/", "<form><div></form><a><table><a></table>" * 200_000),
    ("https://links.example/", ("<a>" + "<ul>" * 8) * 50_000 + "<table>" + "<a></a>" * 50_000),
    ("https://odd.example/?a=1&b=c d+%#é", "\0 \u2028 \U0001f35e"),
    ("https://misread.example/", "half a surrogate pair: \udce9"),
]:
    crawler.crawl(url, html)
    expected.add(url)

harness.serve(crawler, search)
run = harness.run(json.loads((harness.DEMO / "plan.json").read_text()))
assert run.returncode == 0, run
harness.expect_indexed(search, expected)
