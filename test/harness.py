"""Runs the built program against the demo's servers, for the scripts beside this file."""
import json
import os
import pathlib
import subprocess
import sys

DEMO = pathlib.Path(__file__).resolve().parent.parent / "demo"
sys.path.insert(0, str(DEMO))
import servers


def serve(crawler, search):
    """Starts the servers that every later run calls."""
    port = int(os.environ["PORT"])
    servers.serve(port, crawler, search)
    os.environ["CRAWLER_URL"] = f"http://127.0.0.1:{port}/crawler"
    os.environ["SEARCH_URL"] = f"http://127.0.0.1:{port}/search"


def plan(query, essential=(), **members):
    """A plan with one trial."""
    return {"public_name": "pages", "trials": [{"query": query, "essential": essential}], **members}


def run(plan, *options):
    pathlib.Path("plan.json").write_text(json.dumps(plan))
    command = [os.environ["PROGRAM"], "plan.json", *options]
    return subprocess.run(command, timeout=300, capture_output=True, text=True)


def crawl_mirrored_sites(crawler, change):
    """Crawls SITES sites, each with a 5 KB page and a mirror.

    During the copy, one page in ten becomes `change(html)`, which has to take it out of the index.
    Returns the addresses that should be indexed, and those that change.
    """
    expected, changed = set(), set()
    for site in range(int(os.environ.get("SITES", 10_000))):
        original, mirror = f"https://s{site:07}.example/", f"https://s{site:07}.mirror.example/"
        html = f"<title>Site {site}</title>"
        html += "<p>Notes on <b>moss</b> &amp; lichen from the garden" * 100
        crawler.crawl(original, html)
        crawler.crawl(mirror, html)
        if site % 10 == 0:
            crawler.after_copy.append((original, change(html)))
            changed.add(original)
        expected.add(mirror if original in changed else original)
    return expected, changed


def expect_indexed(search, expected):
    indexed = [entry["url"] for entry in search.indexes[search.public].values()]
    assert sorted(indexed) == sorted(expected), set(indexed) ^ expected
