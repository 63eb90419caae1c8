#!/usr/bin/env python3
"""Obeys noindex among SITES sites of two 5 KB pages, and in pages that are huge or tangled."""
import harness
from harness import servers

noindex = '<meta name="robots" content="noindex">'
crawler, search = servers.Crawler(), servers.Search()
expected, marked = harness.crawl_mirrored_sites(crawler, change=lambda html: html + noindex)

for url, html in [
    ("https://huge.example/", "word " * 4_000_000 + noindex),
    ("https://wordy.example/", noindex.replace("noindex", "follow, " * 2_000_000 + "noindex")),
    ("https://tagged.example/", noindex.replace("noindex", "all") * 200_000 + noindex),
    ("https://framed.example/", "<iframe>" * 1_000_000 + noindex),
]:
    crawler.crawl(url, html)
    marked.add(url)

harness.serve(crawler, search)
run = harness.run(harness.plan("moss", processing={"obey_noindex": True}))
assert run.returncode == 0, run
assert f"\nPassed over {len(marked):,} pages marked noindex.\n" in run.stdout, run
harness.expect_indexed(search, expected)
