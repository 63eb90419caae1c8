#!/usr/bin/env python3
"""Obeys noindex among SITES sites of two 5 KB pages, and in pages that are huge or tangled."""
import json
import os
import pathlib
import subprocess
import sys

sys.path.insert(0, str(pathlib.Path(__file__).resolve().parent.parent / "demo"))
import servers

noindex = '<meta name="robots" content="noindex">'
crawler, search = servers.Crawler(), servers.Search()
expected, marked = set(), set()

# Each site has a page and a mirror. One page in ten gains the tag during the copy.
for site in range(int(os.environ.get("SITES", 10_000))):
    original, mirror = f"https://s{site:07}.example/", f"https://s{site:07}.mirror.example/"
    html = f"<title>Site {site}</title>" + "<p>Notes on <b>moss</b> &amp; lichen from the garden" * 100
    crawler.crawl(original, html)
    crawler.crawl(mirror, html)
    if site % 10 == 0:
        crawler.after_copy.append((original, html + noindex))
        marked.add(original)
    expected.add(mirror if original in marked else original)

for url, html in [
    ("https://huge.example/", "word " * 4_000_000 + noindex),
    ("https://wordy.example/", noindex.replace("noindex", "follow, " * 2_000_000 + "noindex")),
    ("https://tagged.example/", noindex.replace("noindex", "all") * 200_000 + noindex),
    ("https://framed.example/", "<iframe>" * 1_000_000 + noindex),
]:
    crawler.crawl(url, html)
    marked.add(url)

servers.serve(int(os.environ["PORT"]), crawler, search)
base = f"http://127.0.0.1:{os.environ['PORT']}"
settings = {**os.environ, "CRAWLER_URL": f"{base}/crawler", "SEARCH_URL": f"{base}/search"}
plan = {"public_name": "pages", "trials": [{"query": "moss"}], "processing": {"obey_noindex": True}}
pathlib.Path("plan.json").write_text(json.dumps(plan))
command = [os.environ["PROGRAM"], "plan.json"]
run = subprocess.run(command, env=settings, timeout=300, capture_output=True, text=True)

assert run.returncode == 0, run
assert f"\nPassed over {len(marked):,} pages marked noindex.\n" in run.stdout, run
indexed = [entry["url"] for entry in search.indexes[search.public].values()]
assert sorted(indexed) == sorted(expected), set(indexed) ^ expected
