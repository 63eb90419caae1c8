fn key(address: Str) -> Text { page_key(address, Parameters(["utm_*", "fbclid"])) }

test "variants of an address share a key" {
  variant = each(
    "https://ann.example/~ann/bread",
    "http://ann.example/~ann/bread",
    "HTTPS://WWW.Ann.Example./~ann/bread",
    "https://ann.example:443/~ann/bread/",
    "http://ann.example:80/%7eann/bread/index.html",
    "https://ann.example/~ann/bread/index.htm",
    "https://ann.example/~ann/bread/index.php",
    "https://ann.example/~ann/bread/index.htm/index.htm",
    "https://ann.example//~ann/cake/../bread#crust",
    "https://ann.example/~ann/bread?utm_source=feed&fbclid=1",
    "https://ann.example/~ann/bread?",
  )
  expect key(variant) == "https://ann.example/~ann/bread"
}

test "escapes make no difference in a query or a route either" {
  (escaped, plain) = each(
    ("?user=%7Eann%2d%31", "?user=~ann-1"),
    ("?tag=caf%c3%a9", "?tag=café"),
    ("?path=a%2fb", "?path=a%2Fb"),
    ("?%62=2&a=1", "?a=1&b=2"),
    ("?utm%5Fsource=feed", ""),
    ("?user=%7Eann&utm_term=50%", "?user=~ann"),
    ("#/caf%c3%a9", "#/café"),
  )
  expect key("https://ann.example/{escaped}") == key("https://ann.example/{plain}")
}

table Letter | written: Str | escaped: Str {
  plain      | "r"          | "%72"
  underscore | "_"          | "%5F"
  accented   | "é"          | "%c3%a9"
  bracket    | "["          | "%5B"
  colon      | ":"          | "%3a"
  bar        | "|"          | "%7C"
}

// Each letter of a parameter's name, and whether it's escaped.
type Name = List<(Letter, Bool)> where not it.is_empty()

fn spelled(name: Name) -> Text {
  name
    .map(((letter, is_escaped)) => if is_escaped { letter.escaped } else { letter.written })
    .join("")
}

test "a parameter is ignored just if it's listed, however either is spelled" (
  listed: Name,
  other: Name,
  is_prefix: Bool,
) {
  name: Name = match each("alike", "respelled", "longer", "another") {
    "alike" => listed
    "respelled" => listed.map(((letter, is_escaped)) => (letter, not is_escaped))
    "longer" => listed + other
    else => other
  }

  wanted = listed.map(pair => pair.0)
  letters = name.map(pair => pair.0)
  is_listed = if is_prefix { letters.first_items(wanted.size) == wanted } else { letters == wanted }

  pattern = spelled(listed) + if is_prefix { "*" } else { "" }
  found = page_key("https://ann.example/?{spelled(name)}={each("1", "50%")}", Parameters([pattern]))
  expect (found == "https://ann.example/") == is_listed
}

test "different pages keep different keys" {
  addresses = [
    "https://ann.example/a/b",
    "https://ann.example/a/B",
    "https://ann.example/a%2Fb",
    "https://ann.example/a/b.html",
    "https://ann.example/a/b?p=1",
    "https://ann.example/a/b%3Fp=1",
    "https://ann.example/a/b?p=1&p=2",
    "https://ann.example/a/b?p=2&p=1",
    "https://ann.example/a/b?p=1%26p=2",
    "https://ann.example/a/b?p%3D1",
    "https://ann.example/a/b?p=%2531",
    "https://ann.example/a/b?p=c++",
    "https://ann.example/a/b?p=c%2B%2B",
    "https://ann.example/a/b?p=1%",
    "https://ann.example/a/b?p=1%2",
    "https://ann.example/a/b?p=1%26",
    "https://ann.example/a/b?p=1%2%36",
    "https://ann.example/a/b?fbclid2=1",
    "https://ann.example/a/b#/about",
    "https://ann.example/a/b#!about",
    "https://ann.example:8080/a/b",
    "http://ann.example:443/a/b",
    "https://blog.ann.example/a/b",
    "gemini://ann.example/a/b",
  ]
  expect Set.of(addresses.map(address => key(address))).size == addresses.size
}

test key {
  "http://ann.example"                  => "https://ann.example/"
  "https://ann.example/?b=2&a=1"        => "https://ann.example/?a=1&b=2"
  "http://münchen.example/"             => "http://münchen.example/"
  "https://xn--mnchen-3ya.example/café" => "https://xn--mnchen-3ya.example/caf%C3%A9"
  "https://ann.example/caf%e9"          => "https://ann.example/caf%E9"
  "not an address"                      => "not an address"
  ""                                    => ""
}

test "a key is its own key" (path: Text) {
  once = key("http://ann.example/{path}")
  expect key(once) == once
}

test "a preferred host comes first, then https, then no query, then the shortest" {
  best_first = [
    "http://www.ann.example/a/long/path",
    "https://bob.example/",
    "https://c.example/a",
    "https://c.example/a/longer/one",
    "https://c.example/?a",
    "http://c.example/",
  ]
  hosts = Hosts.of(["Ann.example", "www.bob.example", "ann.example"]) else panic("these are hosts")
  ranks = best_first.map(address => rank(address, hosts))
  for i in 1..ranks.size { expect ranks[i - 1] < ranks[i] }
}

fn is_host(name: Str) -> Bool { Hosts.of([name]) is not none }

test is_host {
  "ann.example"         => true
  "https://ann.example" => false
  "*.example"           => false
  ""                    => false
}

test site_of {
  "HTTP://WWW.Ann.example:8080/a b?c" => "ann.example"
  "https://bob@blog.ann.example./"    => "blog.ann.example"
  "gemini://ann.example/"             => none
  "//ann.example/"                    => none
  "http://münchen.example/"           => none
  "https:///a"                        => none
  ""                                  => none
}
