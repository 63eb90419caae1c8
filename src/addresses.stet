// Decides which addresses are variants of one page, and which address is the best one to show.
import url

const index_files: List<Text> = ["index.html", "index.htm", "index.php"]

// Returns the spelling that all of an address's variants share. It's only for comparing, since the
// site may not serve it. Anything but a valid http or https address has no variants.
pub fn page_key(address: Str, ignored_parameters: [Text]) -> Text {
  repaired = url.repair(address) else return address
  parts = url.parse(repaired) else return address
  usual_port = default_port(parts) else return address
  host = site_name(parts) else return address

  var key = "https://{host}"
  if parts.port is some(port) and port != usual_port { key.add(":{port}") }
  key.add(normal_path(parts.path))
  key.add(normal_query(parts.query else "", ignored_parameters))

  // A site that routes in the browser names its pages by fragments such as #/about or #!about.
  if parts.fragment is some(route) and (route.starts_with("/") or route.starts_with("!")) {
    key.add("#{needed_escapes(route)}")
  }

  key
}

// How good an address is to show. The lowest is the best, and earlier fields matter more.
pub data Rank { host_position: Int, is_insecure: Bool, has_query: Bool, length: Int }
pub Rank is Ordered

pub fn rank(address: Str, preferred_hosts: [Text]) -> Rank {
  host = host_of(address)
  position = preferred_hosts.find_where(preferred => {
    host is not none and host_of("https://{preferred}") == host
  })

  Rank {
    host_position: position else preferred_hosts.size,
    is_insecure: not address.lower_ascii().starts_with("https:"),
    has_query: address.has('?'),
    length: address.size,
  }
}

// Whether this is a host's name alone, with no scheme, port or path.
pub fn is_host(name: Str) -> Bool {
  name.find_in(beyond_host) is none and host_of("https://{name}") is not none
}

const beyond_host = ascii_set(":/?#@*")

fn host_of(address: Str) -> Text? {
  repaired = try url.repair(address)
  site_name(try url.parse(repaired))
}

fn default_port(parts: url.Parts) -> u16? {
  match try parts.normalized_scheme() {
    "http" => 80
    "https" => 443
    else => none
  }
}

fn site_name(parts: url.Parts) -> Text? {
  host = try parts.normalized_host()
  host.trim_prefix("www.")
}

fn normal_path(path: Str) -> Text {
  resolved = url.remove_dot_segments(path)
  var segments = resolved.split('/').filter(part => part != "").map(part => normal_escapes(part))
  while segments.last() is some(name) and index_files.has(name) { _ = segments.pop() }
  "/" + segments.join("/")
}

// Spells %7Eann and ~ann alike. An escaped slash stays escaped.
fn normal_escapes(segment: Str) -> Text {
  decoded = segment.bytes.percent_decode() else return segment
  decoded.percent_encode()
}

// The same for a query or a route, where punctuation such as + or = may differ from its escape.
// Text that has a stray % is left as it is.
fn needed_escapes(text: Str) -> Text {
  pieces = text.split('%').list()
  var normal: Text = pieces[0]
  for piece in pieces[1..] {
    digits = piece.first_bytes(2)
    byte = "%{digits}".bytes.percent_decode() else return text
    normal.add(byte.percent_encode())
    normal.add(piece.trim_prefix(digits))
  }

  normal
}

fn normal_query(query: Str, ignored_parameters: [Text]) -> Text {
  var kept = query.split('&').map(pair => needed_escapes(pair)).filter(pair => {
    pair != "" and not ignored_parameters.any(pattern => matches(pattern, pair.cut('=').0))
  })

  // The sort is stable, because the order of a repeated parameter's values may matter.
  kept.sort_by(pair => pair.cut('=').0)
  if kept.is_empty() { "" } else { "?" + kept.join("&") }
}

// Either of the two may be written with escapes or without.
fn matches(pattern: Str, name: Str) -> Bool {
  if pattern.strip_suffix("*") is some(prefix) {
    unescaped(name).starts_with(unescaped(prefix))
  } else {
    unescaped(name) == unescaped(pattern)
  }
}

fn unescaped(name: Str) -> List<u8> { name.bytes.percent_decode() else copy name.bytes }
