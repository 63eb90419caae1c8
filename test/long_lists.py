#!/usr/bin/env python3
"""Checks that a long list in the plan doesn't multiply the work for each page."""
import resource

import harness
from harness import servers

crawler = servers.Crawler()
for page in range(20_000):
    html = f"<title>Page {page}</title>" + "<p>Notes on <b>moss</b> from the garden" * 10
    crawler.crawl(f"https://s{page // 4:04}.example/?page={page}&sort=date&lang=en", html)

harness.serve(crawler, servers.Search())


def cpu_seconds(processing):
    before = resource.getrusage(resource.RUSAGE_CHILDREN).ru_utime
    run = harness.run(harness.plan("moss", processing=processing), "--dry-run")
    assert run.returncode == 0, run
    return resource.getrusage(resource.RUSAGE_CHILDREN).ru_utime - before


# Each is about as long as a user's could be: every site, a published list of tracking parameters,
# and most of HTML.
lists = {
    "preferred_hosts": [f"s{site:04}.example" for site in range(5_000)],
    "ignored_parameters": [f"tracker{n}" + "*" * (n % 10 == 0) for n in range(1_000)],
    "skipped_elements": [f"element-{n}" for n in range(100)],
}
usual = cpu_seconds({})
taken = {field: cpu_seconds({field: items}) for field, items in lists.items()}
slow = {field: round(seconds, 1) for field, seconds in taken.items() if seconds > 4 * usual + 0.5}
assert not slow, f"{usual:.1f} s as usual, but {slow}"
