import random
import ./browser { Browser, Name }
import ./robots

fn text_of(source: Str) -> Text { extract(source, ["nav", "hr"]).text }

test text_of {
  "<p>one</p><p>two<br>three"             => "one two three"
  "<b>S</b>ourdough &amp;\n\n rye"        => "Sourdough & rye"
  "a <script>x()</script><style>p</style><!--c-->" => "a"
  "<nav>a<nav>b</nav>c</nav>kept"         => "kept"
  "<div><nav>never closed</div>kept"      => "kept"
  "</nav></p>kept<hr>too"                 => "kept too"
  "<svg/>kept <svg><text>no</text></svg>" => "kept"
  ""                                      => ""
}

test "what a browser doesn't show is left out, whatever the plan says" {
  name = each("script", "style", "template", "svg", "iframe", "noframes")
  expect extract("<{name}>hidden</{name}>kept", []).text == "kept"
}

test "words in a hidden tab or a folded section are kept" {
  attribute = each("hidden", `style="display: none"`)
  expect text_of("<p>shown<div {attribute}>folded</div>") == "shown folded"
}

test "the markup that old pages play music with isn't taken for words" {
  expect text_of("<embed src=a.mid><noembed><bgsound src=a.mid></noembed>Welcome") == "Welcome"
}

// HTML's elements, with the obsolete ones that old pages still have.
const all_elements = """
  a abbr acronym address applet area article aside audio b base basefont bdi bdo bgsound big blink
  blockquote body br button canvas caption center cite code col colgroup data datalist dd del
  details dfn dialog dir div dl dt em embed fieldset figcaption figure font footer form frame
  frameset h1 h2 h3 h4 h5 h6 head header hgroup hr html i iframe img input ins isindex kbd keygen
  label legend li link listing main map mark marquee math menu menuitem meta meter multicol nav
  nextid nobr noembed noframes noscript object ol optgroup option output p param picture plaintext
  pre progress q rb rp rt rtc ruby s samp script search section select slot small source spacer span
  strike strong style sub summary sup svg table tbody td template textarea tfoot th thead time title
  tr track tt u ul var video wbr xmp
  """

test "markup is only taken for words where a browser shows it as it's written" {
  literal = all_elements.words().filter(name => text_of("<{name}><img src=a></{name}>") != "")
  expect literal.join(" ") == "plaintext textarea xmp"
}

test "what's left out ends where a browser ends it" {
  (source, skipped, expected) = each(
    ("<svg><path d=x><p>rye bread", "nav", "rye bread"),
    ("<font size=2><nav>Home</font> Links</nav>rye", "nav", "rye"),
    ("<p>rye<footer>Ann</p>2027</footer>", "footer", "rye"),
    ("<table><tr><td><nav>Home<td>rye</table>", "nav", "rye"),
    ("<h1>Ann's page</h2>rye", "h1", "rye"),
    ("<a name=top>Top<a href=/>Home</a>rye", "a", "rye"),
    ("<svg><title>icon</svg>rye", "nav", "rye"),
    ("<dl><dt>Grain<dd>rye</dl>", "dt", "rye"),
    ("<table><thead><tr><th>Grain<tbody><tr><td>rye</table>", "thead", "rye"),
    ("<head><meta charset=utf-8><body>rye", "head", "rye"),
    ("<head>\n<meta charset=utf-8>\nrye", "head", "rye"),
  )
  expect extract(source, [skipped]).text == expected
}

fn text_without(skipped: Str, beginning: Str) -> Text {
  extract("{beginning}<p>rye</p>", [skipped]).text
}

test text_without {
  "form", "<h1>Ann</h1><form><input><form><input></form>"              => "Ann rye"
  "h1", "<h1>Ann<h2>Loaf</h2>"                                         => "Loaf rye"
  "button", "<button>Menu<button>Search</button>"                      => "rye"
  "select", "<select><option>Go<input>"                                => "rye"
  "table", "<table><tr><td>Home</td></tr>"                             => "rye"
  "li", "<li><div>Home<li>About</li>"                                  => "rye"
  "nav", "<a><div><svg><g></a>Ann"                                     => "Ann rye"
  "nav", "<body><nav>Home</body></html>About</nav>"                    => "rye"
  "nav", "<form><nav><input></form>About</nav>"                        => "rye"
  "nav", "<div><table><tr><td><nav><div>Home</div></div>About</nav>"   => "rye"
  "noscript", "<p>Ann<noscript><p>Enable<table><td>scripts</noscript>" => "Ann rye"
}

test "a misplaced end tag moves eight blocks out of its element at a time" {
  tangle = "<i>{"<div>".repeat(9)}</i>Home</i>"
  expect text_without("i", tangle) == "rye"
}

test "a formula's words are kept as they're written" {
  expect text_of("<math><mi>x</mi><![CDATA[<y>]]><style/><mo>=</mo></math>z") == "x<y>=z"
  expect text_of("<math><![CDATA[never closed") == "never closed"
}

test "the title is kept apart, and a picture's title isn't the page's" {
  page = extract("<title> Ann's\n bread </title><svg><title>icon</title></svg>Rye", [])
  expect page == Content { title: "Ann's bread", text: "Rye" }
}

test "a second title isn't run into the first" {
  page = extract("<title>Rye</title><body><title>Untitled</title>bread", [])
  expect page == Content { title: "Rye", text: "bread" }
}

table Title | source: Str                      | words: Str {
  rye       | "<title>Rye bread</title>"       | "Rye bread"
  untitled  | "<TITLE> Untitled\n</TITLE>"     | "Untitled"
  blank     | "<title>&nbsp;</title>"          | ""
  icon      | "<svg><title>Icon</title></svg>" | ""
}

test "a page's title is the first that has words, and none of them is in its text" (
  titles: List<Title>,
) {
  page = extract(titles.map(title => "{title.source}<p>crust").join(""), [])
  expect page.title == (titles.first_where(title => title.words != "")?.words else "")
  expect page.text == List.filled(titles.size, "crust").join(" ")
}

test "mirrors match whatever their markup and skipped parts" {
  original = extract("<nav>Ann</nav><p>How to bake rye", ["nav"]).fingerprint("a", 15)
  expect extract("<nav>Bob</nav>How to <i>bake</i>  rye", ["nav"]).fingerprint("b", 15) == original
  expect extract("How to bake pie", []).fingerprint("a", 15) != original
  expect extract("<title>Rye</title>How to bake rye", []).fingerprint("a", 15) != original
}

test "a short page has no mirrors" {
  page = extract("Coming soon", [])
  expect page.fingerprint("a", 12) != page.fingerprint("b", 12)
  expect page.fingerprint("a", 11) == page.fingerprint("b", 11)
}

table Piece   | source: Str {
  open_nav    | "<nav>"
  close_nav   | "</nav>"
  open_title  | "<title>"
  close_title | "</title>"
  open_svg    | "<svg>"
  half_a_tag  | "<a href='"
  words       | "rye\n bread"
}

// A fingerprint parts the title from the text by a line break, so neither may hold one.
test "any markup gives words on one line" (pieces: List<Piece>) {
  page = extract(pieces.map(piece => piece.source).join(""), ["nav"])
  expect not page.title.has('\n') and not page.text.has('\n')
}

test "no order of any of HTML's tags stops a page from being read" (seed: u64) {
  var rng = random.new(seed)
  all = (all_elements + " desc foreignobject mi").words().list()
  for _ in 0..20 {
    names = List.filled_by(10, _ => all[rng.below(all.size)])
    tags = List.filled_by(50, _ => ["<", "x<", "</"][rng.below(3)] + names[rng.below(10)] + ">")
    expect text_of("rye {tags.join("")}").starts_with("rye")
  }
}

// ## Where words are parted

table Gap          | source: Str {
  space            | " "
  no_break_space   | "&nbsp;"
  zero_width_space | "&#8203;"
  byte_order_mark  | "\u{feff}"
}

table Glyph      | written: Str {
  letter         | "r"
  accented       | "é"
  non_joiner     | "\u{200c}"
  joiner         | "\u{200d}"
  direction_mark | "\u{200e}"
  word_joiner    | "\u{2060}"
}

// Each parts what's at the * from its neighbors.
table Wrapping | pattern: Str {
  noscript     | "<noscript>*</noscript>"
  unclosed     | "<object><noscript>*</object>"
  formula      | "<math>\u{feff}*<mi>\u{feff}</math>"
}

fn spelled(glyphs: [Glyph]) -> Text { glyphs.map(glyph => glyph.written).join("") }

fn visible_words(runs: [List<Glyph>]) -> Text {
  runs.filter(run => run.has(:letter) or run.has(:accented)).map(run => spelled(run)).join(" ")
}

test "a title's or a text's words are what's between its spaces, if that can be seen" (
  runs: List<(List<Glyph>, Gap)>,
) {
  source = runs.map(((glyphs, gap)) => spelled(glyphs) + gap.source).join("")
  words = visible_words(runs.map(((glyphs, _)) => copy glyphs))
  expect extract("<title>{source}</title>{source}", []) == Content { title: words, text: words }
}

test "words are parted at both ends of a noscript, and by a mark in a formula" (
  runs: [List<Glyph>; 3],
  wrapping: Wrapping,
) {
  source = spelled(runs[0]) + wrapping.pattern.replace("*", spelled(runs[1])) + spelled(runs[2])
  expect text_of(source) == visible_words(runs)
}

// ## Pages that leave tags out

// A browser supplies the tags in brackets. Each # is a word, and the * holds the next layout.
table Layout        | pattern: Str {
  menu              | "<nav>#*#</nav>#"
  list              | "<ul><li>#[</li>]<li><p>#[</p></li>]<li>*[</li>]<li>#[</li>]</ul>#"
  terms             | "<dl><dt>#[</dt>]<dd>*[</dd>]<dt>#[</dt>]<dt>#[</dt>]<dd>#[</dd>]</dl>#"
  paragraphs        | "<p>#[</p>]<p><b>#</b>#[</p>]<hr>#<p>#[</p>]<div>*</div>#"
  cells             | "<table><tr><td>#[</td>]<th>*[</th></tr>]<tr><td>#[</td></tr>]</table>#"
  captioned         | "<table><caption>#[</caption>]<tr><td>*[</td></tr>]</table>#"
  headed            | "<table><thead><tr><th>#[</th></tr></thead>]<tbody><tr><td>*[</td></tr></tbody>]</table>"
  choices           | "<select><optgroup><option>#[</option></optgroup>]<optgroup>#[</optgroup>]</select>*"
  options           | "<select><option>#[</option>]<option>#</option>#</select>*"
  ruby              | "<ruby>#<rp>#[</rp>]<rt>#[</rt>]<rp>#[</rp>]</ruby>*"
  open_picture      | "<svg><g>#[</g></svg>]<div>*</div>#"
  picture_of_html   | "<div><p>#<svg><foreignobject><div>*</div></foreignobject></svg>#</p></div>"
  linked_picture    | "<a><svg>#[</svg>]</a><nav><ul><li>*</li></ul></nav>#"
  menu_in_cell      | "<table><tr><td><nav>#[</nav></td>]<td>*</td></tr></table>#"
  menu_in_item      | "<ul><li><nav><li>#</li>*</nav>#</li></ul>#"
  menu_in_paragraph | "<p>#[</p>]<nav>#[<p>]</p>*</nav>#"
  menu_across_bold  | "<b>#[</b>]<nav>[<b>]#</b>*</nav>#"
}

table Skippable {
  nav
  head
  p
  li
  dt
  dd
  caption
  thead
  tr
  th
  td
  optgroup
  option
  rt
  b
}

fn page_of(layouts: [Layout]) -> Text {
  var pattern = "<html><head>[</head>]<body>*</body></html>"
  for layout in layouts { pattern = pattern.replace("*", layout.pattern) }

  var page = ""
  for at, piece in pattern.replace("*", "#").split('#').list() {
    page.add(if at == 0 { piece } else { " w{at} {piece}" })
  }

  page
}

// The words of a page in which every element is properly closed.
fn words_outside(page: Str, skipped: [Text]) -> Text {
  var words = "", depth = 0
  for piece in page.split('<') {
    (tag, after) = piece.cut('>')
    if skipped.has(tag.trim_prefix("/")) {
      depth += if tag.starts_with("/") { -1 } else { 1 }
    }

    if depth == 0 { words.add(after else "") }
  }

  words.words().list().join(" ")
}

test "just the words inside skipped elements are left out, whichever tags the browser supplies" (
  layouts: List<Layout>,
  one: Skippable,
  another: Skippable,
) {
  page = page_of(layouts)
  whole = page.replace("[", "").replace("]", "")
  sloppy = page.split('[').map(piece => piece.cut(']').1 else piece).join("")
  expected = words_outside(whole, [one.name, another.name, "svg"])
  expect extract(each(whole, sloppy), [one.name, another.name]).text == expected
}

// ## Tags in any order

const noindex = "<meta name=robots content=noindex>"

// Each of these shows nothing where it belongs, and upsets the page if it's read as the other is.
const html_script = "<script>'<p>word{noindex}<!--'</script>"
const picture_script = "<script/><![CDATA[><p>word{noindex}<!--]]>"

// `shown` has the words that a browser puts outside pictures and `skipped`, with no spaces.
data Tangle { page: Text = "", skipped: Name, shown: Text = "" }

// A page draws its tags from a few names, so that they often meet.
fn draw_tangle(edit rng: random.Rng) -> Tangle {
  names = List.filled_by(6, _ => Name.all[rng.below(Name.all.size)])
  var model = Browser(), tangle = Tangle { skipped: names[0] }
  for at in 0..rng.below(45) {
    name = names[rng.below(names.size)]
    match rng.below(9) {
      0 => tangle.page.add(if model.is_in_picture() { picture_script } else { html_script })
      1 | 2 => {
        tangle.page.add("w{at}")
        around = model.word()
        if not around.has(tangle.skipped) and not around.has(:svg) { tangle.shown.add("w{at}") }
      }
      3 | 4 => {
        tangle.page.add("</{name.name}>")
        model.end(name)
      }
      else => {
        tangle.page.add("<{name.name}>")
        model.start(name)
      }
    }
  }

  tangle
}

test "whatever the tags, just the words that a browser puts in a skipped element are left out" (
  seed: u64,
) {
  var rng = random.new(seed)
  for _ in 0..100 {
    tangle = draw_tangle(edit rng)
    found = extract(tangle.page, [tangle.skipped.name]).text.replace(" ", "")
    if found != tangle.shown { Log.line("without {tangle.skipped.name}: {tangle.page}") }
    expect found == tangle.shown
  }
}

test "whatever the tags, a script neither hides a noindex tag nor supplies one" (seed: u64) {
  var rng = random.new(seed)
  for _ in 0..100 {
    page = draw_tangle(edit rng).page
    expect not robots.says_noindex(page) and robots.says_noindex(page + noindex)
  }
}
