#!/usr/bin/env python3
"""Runs the built program over real sockets, on the demo's web and SITES more sites."""
import os
import pathlib
import subprocess
import sys

demo = pathlib.Path(__file__).resolve().parent.parent / "demo"
sys.path.insert(0, str(demo))
import servers

crawler, search = servers.small_web()
expected = {"https://ann.example/rye", "https://archive.example/bob/scope"}

# Each site has a 5 KB page and a mirror. One in ten is removed during the copy.
for site in range(int(os.environ.get("SITES", 10_000))):
    original, mirror = f"https://s{site:07}.example/", f"https://s{site:07}.mirror.example/"
    html = f"<title>Site {site}</title>" + "<p>Notes on <b>moss</b> &amp; lichen from the garden" * 100
    crawler.crawl(original, html)
    crawler.crawl(mirror, html)
    is_removed = site % 10 == 0
    if is_removed:
        crawler.after_copy.append((original, None))
    expected.add(mirror if is_removed else original)

for url, html in [
    ("https://huge.example/", "word " * 4_000_000),
    ("https://tangled.example/", "<div>" * 200_000 + "</span>" * 200_000 + "deep"),
    ("https://crossed.example/", "<b>" * 200_000 + "<div>" * 200_000 + "</b>" * 200_000),
    ("https://bold.example/", "<p>" + "<b>" * 200_000 + "<p>bold" * 200_000),
    ("https://forms.example/", "<form><div></form><a><table><a></table>" * 200_000),
    ("https://links.example/", ("<a>" + "<ul>" * 8) * 50_000 + "<table>" + "<a></a>" * 50_000),
    ("https://odd.example/?a=1&b=c d+%#é", "\0 \u2028 \U0001f35e"),
    ("https://misread.example/", "half a surrogate pair: \udce9"),
]:
    crawler.crawl(url, html)
    expected.add(url)

servers.serve(int(os.environ["PORT"]), crawler, search)
base = f"http://127.0.0.1:{os.environ['PORT']}"
settings = {**os.environ, "CRAWLER_URL": f"{base}/crawler", "SEARCH_URL": f"{base}/search"}
subprocess.run([os.environ["PROGRAM"], demo / "plan.json"], env=settings, check=True, timeout=300)

indexed = [entry["url"] for entry in search.indexes[search.public].values()]
assert sorted(indexed) == sorted(expected), set(indexed) ^ expected
