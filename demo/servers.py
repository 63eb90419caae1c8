"""Stands in for the crawler and the search server, on one port, for ten minutes.

usage: python3 demo/servers.py PORT
"""
import bisect
import http.server
import itertools
import json
import sys
import threading
import time
import urllib.parse

ALL_SHARDS = {"_shards": {"failed": 0}}


class Crawler:
    def __init__(self):
        self.pages, self.urls, self.log = {}, [], []
        self.after_copy = []  # (url, html) to crawl as the listing ends

    def crawl(self, url, html):
        """Stores a page, or removes it if html is None."""
        change = {"url": url, "version": len(self.log) + 1}
        change.update({"removed": True} if html is None else {"html": html})
        if url not in self.pages:
            bisect.insort(self.urls, url)
        self.pages[url] = change
        self.log.append(change)

    def respond(self, route, query):
        if route == ["head"]:
            return {"version": len(self.log)}
        limit = int(query["limit"])
        if route == ["changes"]:
            after = int(query["after"])
            return {"changes": self.log[after : after + limit]}

        start = bisect.bisect_right(self.urls, query.get("after", ""))
        urls = self.urls[start : start + limit]
        if not urls:
            while self.after_copy:
                self.crawl(*self.after_copy.pop(0))
            return {"pages": [], "next": None}
        pages = [self.pages[url] for url in urls]
        return {"pages": [page for page in pages if "html" in page], "next": urls[-1]}


class Search:
    def __init__(self):
        self.indexes, self.versions, self.public = {"pages-old": {}}, {}, "pages-old"
        self.scrolls = []

    def respond(self, route, body):
        match route:
            case ["_alias", alias]:
                return {self.public: {"aliases": {alias: {}}}}
            case ["_aliases"]:
                self.public = json.loads(body)["actions"][1]["add"]["index"]
            case [name]:
                self.indexes[name] = {}
            case [name, "_bulk"]:
                return {"items": list(self.write(name, map(json.loads, body.splitlines())))}
            case [name, "_count"]:
                return {"count": len(self.indexes[name]), **ALL_SHARDS}
            case ["_search", "scroll"]:
                return self.scroll(int(json.loads(body)["scroll_id"]))
            case [name, "_search"] if "match_all" in json.loads(body)["query"]:
                entries = list(self.indexes[name].items())
                self.scrolls.append((iter(entries), len(entries), json.loads(body)["size"]))
                return self.scroll(len(self.scrolls) - 1)
            case [name, "_search"]:
                hits = self.find(name, json.loads(body))
                return {"timed_out": False, "hits": {"hits": hits}, **ALL_SHARDS}
        return {"acknowledged": True, **ALL_SHARDS}

    def write(self, name, lines):
        for line in lines:
            [(action, target)] = line.items()
            entry = target["_id"]
            assert target["version"] > self.versions.get((name, entry), -1)
            self.versions[name, entry] = target["version"]
            if action == "index":
                self.indexes[name][entry] = next(lines)
            else:
                del self.indexes[name][entry]
            yield {action: {"status": 200}}

    def scroll(self, number):
        rest, total, size = self.scrolls[number]
        batch = itertools.islice(rest, min(size, 10_000))
        hits = {
            "total": {"value": total, "relation": "eq"},
            "hits": [{"_id": entry, "_source": page} for entry, page in batch],
        }
        return {"_scroll_id": str(number), "timed_out": False, "hits": hits, **ALL_SHARDS}

    def find(self, name, request):
        query = request["query"]["simple_query_string"]["query"]
        urls = sorted(page["url"] for page in self.indexes[name].values() if query in page["text"])
        return [{"_source": {"url": url}} for url in urls[: request["size"]]]


def small_web():
    """Ann's page has a variant and a mirror. Bob's is removed during the copy."""
    crawler, search = Crawler(), Search()
    rye, telescope = "How I bake rye bread at home", "Grinding my first telescope mirror"
    for url, text in [
        ("http://www.ann.example/rye/", rye),
        ("https://m.example/rye", rye),
        ("https://bob.example/scope", telescope),
        ("https://archive.example/bob/scope", telescope),
    ]:
        crawler.crawl(url, f"<nav>{url}</nav><p>{text}</p>")
        if "archive" not in url:
            search.indexes["pages-old"][url] = {"url": url, "text": text}
    crawler.after_copy = [("https://ann.example/rye", rye), ("https://bob.example/scope", None)]
    return crawler, search


def serve(port, crawler, search):
    """Serves in the background until this process ends."""

    class Handler(http.server.BaseHTTPRequestHandler):
        def do_GET(self):
            target = urllib.parse.urlsplit(self.path)
            _, service, *route = target.path.split("/")
            body = self.rfile.read(int(self.headers.get("Content-Length", 0)))
            if service == "crawler":
                reply = crawler.respond(route, dict(urllib.parse.parse_qsl(target.query)))
            else:
                reply = search.respond(route, body)
            encoded = json.dumps(reply).encode()
            self.send_response(200)
            self.send_header("Content-Length", str(len(encoded)))
            self.end_headers()
            self.wfile.write(encoded)

        do_PUT = do_POST = do_GET

        def log_message(self, *_):
            pass

    server = http.server.HTTPServer(("127.0.0.1", port), Handler)
    threading.Thread(target=server.serve_forever, daemon=True).start()


if __name__ == "__main__":
    serve(int(sys.argv[1]), *small_web())
    time.sleep(600)
