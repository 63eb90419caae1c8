// Decides which addresses are variants of one page, and which address is the best one to show.
import url

const index_files: List<Text> = ["index.html", "index.htm", "index.php"]

// Returns the spelling that all of an address's variants share. It's only for comparing, since the
// site may not serve it. Anything but a valid http or https address has no variants.
pub fn page_key(address: Str, ignored_parameters: Parameters) -> Text {
  repaired = url.repair(address) else return address
  parts = url.parse(repaired) else return address
  usual_port = default_port(parts) else return address
  host = site_name(parts) else return address

  var key = "https://{host}"
  if parts.port is some(port) and port != usual_port { key.add(":{port}") }
  key.add(normal_path(parts.path))
  key.add(normal_query(parts.query else "", ignored_parameters))

  // A site that routes in the browser names its pages by fragments such as #/about or #!about.
  if parts.fragment is some(route) and (route.starts_with("/") or route.starts_with("!")) {
    key.add("#{needed_escapes(route)}")
  }

  key
}

// How good an address is to show. The lowest is the best, and earlier fields matter more.
pub data Rank { host_position: Int, is_insecure: Bool, has_query: Bool, length: Int }
pub Rank is Ordered

pub fn rank(address: Str, preferred_hosts: Hosts) -> Rank {
  Rank {
    host_position: preferred_hosts.position_of(address),
    is_insecure: not address.lower_ascii().starts_with("https:"),
    has_query: address.has('?'),
    length: address.size,
  }
}

// Returns the host, in lowercase and without www. or a port. Anything but a valid http or https
// address has none.
pub fn site_of(address: Str) -> Text? {
  repaired = try url.repair(address)
  parts = try url.parse(repaired)
  if default_port(parts) is none { none } else { site_name(parts) }
}

// The same for any scheme.
fn host_of(address: Str) -> Text? {
  repaired = try url.repair(address)
  site_name(try url.parse(repaired))
}

fn default_port(parts: url.Parts) -> u16? {
  match try parts.normalized_scheme() {
    "http" => 80
    "https" => 443
    else => none
  }
}

fn site_name(parts: url.Parts) -> Text? {
  host = try parts.normalized_host()
  host.trim_prefix("www.")
}

fn normal_path(path: Str) -> Text {
  resolved = url.remove_dot_segments(path)
  var segments = resolved.split('/').filter(part => part != "").map(part => normal_escapes(part))
  while segments.last() is some(name) and index_files.has(name) { _ = segments.pop() }
  "/" + segments.join("/")
}

// Spells %7Eann and ~ann alike. An escaped slash stays escaped.
fn normal_escapes(segment: Str) -> Text {
  decoded = segment.bytes.percent_decode() else return segment
  decoded.percent_encode()
}

// The same for a query or a route, where punctuation such as + or = may differ from its escape.
// Text that has a stray % is left as it is.
fn needed_escapes(text: Str) -> Text {
  pieces = text.split('%').list()
  var normal: Text = pieces[0]
  for piece in pieces[1..] {
    digits = piece.first_bytes(2)
    byte = "%{digits}".bytes.percent_decode() else return text
    normal.add(byte.percent_encode())
    normal.add(piece.trim_prefix(digits))
  }

  normal
}

fn normal_query(query: Str, ignored_parameters: Parameters) -> Text {
  var kept = query.split('&')
    .map(pair => needed_escapes(pair))
    .filter(pair => { pair != "" and not ignored_parameters.has(pair.cut('=').0) })

  // The sort is stable, because the order of a repeated parameter's values may matter.
  kept.sort_by(pair => pair.cut('=').0)
  if kept.is_empty() { "" } else { "?" + kept.join("&") }
}

// ## The plan's lists
//
// They can be long, and every page is looked up in them, so each is prepared as the plan is read.

// Each host's place in one of the plan's lists.
pub type Hosts { positions: Map<Text, Int>, written: List<Text> }

pub fn Hosts.empty() -> Hosts { Hosts { positions: Map(), written: [] } }

// Returns none unless each is a host's name alone, with no scheme, port or path.
pub fn Hosts.of(best_first: [Text]) -> Hosts? {
  var positions = Map<Text, Int>()
  for position, name in best_first {
    if name.find_in(beyond_host) is not none { return none }
    _ = positions.get_or_insert(try host_of("https://{name}"), position)
  }

  Hosts { positions, written: copy best_first }
}

const beyond_host = ascii_set(":/?#@*")

pub Hosts is StandIn {
  As = List<Text>
  rejection = "takes names such as ann.example"
  fn stand_in(self) -> List<Text> { @written }
  fn from_stand_in(take value: List<Text>) -> Hosts? { Hosts.of(value) }
}

// `site` is spelled as `site_of` gives it.
pub fn Hosts.has(self, site: Str) -> Bool { @positions.has(site) }

fn Hosts.position_of(self, address: Str) -> Int {
  host = host_of(address) else return @written.size
  @positions.get(host) else @written.size
}

// Names of query parameters, which match with escapes or without.
pub type Parameters { names: Set<List<u8>>, prefixes: List<List<u8>>, written: List<Text> }

// A pattern that ends in * stands for every name that begins that way.
pub fn Parameters.new(patterns: [Text]) -> Parameters {
  whole = patterns.filter(pattern => not pattern.ends_with("*"))
  Parameters {
    names: Set.of(whole.map(name => unescaped(name))),
    prefixes: patterns.filter_map(pattern => unescaped(try pattern.strip_suffix("*"))),
    written: copy patterns,
  }
}

pub Parameters is StandIn {
  As = List<Text>
  fn stand_in(self) -> List<Text> { @written }
  fn from_stand_in(take value: List<Text>) -> Parameters? { Parameters(value) }
}

fn Parameters.has(self, name: Str) -> Bool {
  plain = unescaped(name)
  @names.has(plain) or @prefixes.any(prefix => plain.starts_with(prefix))
}

fn unescaped(name: Str) -> List<u8> { name.bytes.percent_decode() else copy name.bytes }
