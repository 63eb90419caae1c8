// Follows which elements are open as a page is read. Pages leave end tags out and misplace them, so
// this has a browser's rules for where an element ends. No tag searches the stack, since a tangled
// page can have thousands of elements open.
import html
import ./elements { Kind, headings }

// This begins the name of an SVG or MathML element, since HTML's rules don't apply to their <a>.
const foreign = "foreign "

// Mending misplaced formatting can leave the stack as deep as it was, so without this limit a
// hostile page could take hours.
const max_tangled_depth = 64

type Element {
  name: Text,
  kind: Kind,
  is_skipped: Bool,   // the plan skips it, or an element around it
  skips_words: Bool,  // the same, for wherever its words go
  nearest: Nearest,
}

// The position of the innermost element of each sort, which may be the element itself.
type Nearest { html: Int = 0, block: Int = 0, item_holder: Int = 0, boundary: Int = 0 }

pub type OpenElements {
  skipped: [Text],
  stack: List<Element>,             // begins with the page itself, which nothing ends
  positions: Map<Text, List<Int>>,  // where each name is in `stack`
  to_reopen: List<List<Text>>,      // formatting that was cut short, in the page and each open cell
  form: Int? = none,                // which of the open forms the next </form> is for
  skips_rest: Bool = false,
}

pub fn OpenElements.new(skipped: [Text]) -> OpenElements {
  page = Element {
    name: "",
    kind: :cell,
    is_skipped: false,
    skips_words: false,
    nearest: Nearest {},
  }

  OpenElements { skipped, stack: [page], positions: Map(), to_reopen: [[]] }
}

pub fn OpenElements.any_skipped(self) -> Bool { @skips_rest or @current().skips_words }
pub fn OpenElements.is_in_title(self) -> Bool { @current().name == "title" }
pub fn OpenElements.has(self, name: Str) -> Bool { @innermost(name) is not none }

// Whether the innermost element is SVG or MathML.
pub fn OpenElements.is_in_foreign(self) -> Bool { not @current().kind.is_html }

pub fn OpenElements.text(edit self, words: Str) {
  if @is_in_head() and not words.is_blank() { @end("head") }
  if @current().kind is not :raw_text | :graphics { @reopen() }
}

// ## Start tags

pub fn OpenElements.start_tag(edit self, tag: html.Tag) {
  name = tag.name
  while @is_in_graphics() and html.is_breakout_tag(tag) { @close_current() }
  if @is_in_graphics() { return @open_foreign(tag) }

  if @is_in_head() and not elements.belongs_in_head(name) { @end("head") }
  if elements.is_table_part(name) { return @start_table_part(name) }
  match name {
    "html" | "body" => if @skipped.has(name) { @skips_rest = true }
    "head" if @stack.size > 1 => {}
    "form" if not @has("template") => @start_form()
    "select" if @is_in_scope("select") => @end("select")
    else => {
      @close_implied_by(name)
      if elements.reopens_formatting(name) { @reopen() }
      if name is "svg" | "math" {
        @open_foreign(tag)
      } else if not html.is_void(name) {
        @open(name)
      }
    }
  }
}

fn OpenElements.close_implied_by(edit self, name: Str) {
  holder = @current().nearest.item_holder
  match name {
    "a" => {
      @end("a")

      // A link's start ends the last link even where an end tag wouldn't reach.
      if @innermost("a") is some(at)
          and @stack.size - at <= max_tangled_depth
          and (@innermost_of(elements.cells) else 0) < at < @current().nearest.boundary {
        @remove(at)
      }
    }
    "button" | "nobr" => @end(name)
    "input" | "keygen" | "textarea" => @end("select")
    "table" => if @is_between_cells() { @end("table") }
    "li" => if @stack[holder].name == "li" { @close_from(holder) }
    "dd" | "dt" => if @stack[holder].name is "dd" | "dt" { @close_from(holder) }
    "option" | "optgroup" if @is_in_scope("select") => @close_optional(name)
    "option" | "optgroup" => if @current().name == "option" { @close_current() }
    "rb" | "rp" | "rt" | "rtc" => if @is_in_scope("ruby") { @close_optional(name) }
    else => {}
  }

  if not elements.ends_paragraph(name) { return }
  if @within_reach("p") is some(at) { @close_from(at) }
  if elements.is_heading(name) and elements.is_heading(@current().name) { @close_current() }
}

// A part of a table means nothing outside one.
fn OpenElements.start_table_part(edit self, name: Str) {
  parent = @innermost_of(elements.table_parents(name)) else return
  @close_from(parent + 1)
  if name is "col" | "colgroup" { return }  // They hold no words.

  if name is "tr" | "td" | "th" and @current().name == "table" { @supply("tbody") }
  if name is "td" | "th" and @current().name != "tr" { @supply("tr") }
  @open(name)
}

// A <form> is ignored until the last one has had its </form>.
fn OpenElements.start_form(edit self) {
  if @form is not none { return }
  @form = @positions.get("form")?.size else 0
  if @is_between_cells() { return }
  @close_implied_by("form")
  @open("form")
}

// ## End tags

pub fn OpenElements.end_tag(edit self, name: Str) {
  while @is_in_graphics() and name is "p" | "br" { @close_current() }
  if @is_in_foreign() and @innermost(foreign + name) is some(at) and at > @current().nearest.html {
    @close_from(at)
  } else {
    @end(name)
  }
}

fn OpenElements.end(edit self, name: Str) {
  if name == "br" { return @reopen() }  // It's read as <br>.
  if name == "form" and not @has("template") { return @end_form() }
  if elements.kind_of(name) == :formatting { return @end_formatting(name) }
  if @within_reach(name) is some(at) { @close_from(at) }
}

// Returns the element that this end tag is for, unless one that began inside it stands in the way.
fn OpenElements.within_reach(self, name: Str) -> Int? {
  if @current().name == name { return @stack.size - 1 }
  at = try if elements.is_heading(name) { @innermost_of(headings) } else { @innermost(name) }
  nearest = @current().nearest
  obstacle = match name {
    "noscript" | "template" => 0
    "p" => max(nearest.boundary, @innermost_of(["button", "noscript"]) else 0)
    "li" => max(nearest.boundary, @innermost_of(["ol", "ul"]) else 0)
    _ if name == "table" or elements.is_table_part(name) =>
      @innermost_of(["table", "template"]) else 0
    _ if elements.kind_of(name) == :inline => nearest.block
    else => nearest.boundary
  }

  if at >= obstacle { at } else { none }
}

fn OpenElements.end_form(edit self) {
  number = @form.take() else return
  forms = @positions.get("form") else return
  at = forms.get(number) else return
  if at < @current().nearest.boundary { return }
  @close_optional("form")
  @remove(at)
}

fn OpenElements.end_formatting(edit self, name: Str) {
  edit waiting = @to_reopen[@to_reopen.size - 1]
  if waiting.find_last_where(each => each == name) is some(last) {
    _ = waiting.remove(last)
    return
  }

  at = @within_reach(name) else return
  if at == @stack.size - 1 { _ = @pop() } else if not @is_too_tangled(at) { @untangle(at) }
}

// A misplaced </font> doesn't end a <nav> that began inside its element. The <nav> moves out, with
// the formatting that's closest around it.
fn OpenElements.untangle(edit self, at: Int) {
  inner = @pop_from(at + 1)
  ended = @pop()

  var start = 0
  for _ in 0..elements.max_moved_blocks {
    rest = inner[start..]
    block = rest.find_where(element => element.kind.is_block) else {
      for _, element in reverse rest { @remember(element) }
      return
    }

    for around in rest[..block].last_items(elements.max_moved_formatting) {
      if around.kind == :formatting { @open(around.name) }
    }

    @open(rest[block].name)
    start += block + 1
  }

  // A browser gives up here, and leaves the element open.
  @open(ended.name)
  for element in inner[start..] { @open_as(element.name, element.kind) }
}

fn OpenElements.is_too_tangled(self, at: Int) -> Bool {
  if @stack.size - at <= max_tangled_depth { return false }
  var block = @stack.size
  for _ in 0..elements.max_moved_blocks {
    block = @stack[block - 1].nearest.block
    if block < at { return false }
  }

  true
}

// ## Opening and closing

fn OpenElements.open(edit self, name: Str) { @open_as(name, elements.kind_of(name)) }

fn OpenElements.open_as(edit self, name: Str, kind: Kind) {
  is_part = elements.is_table_part(name)
  inherited = if is_part { @current().is_skipped } else { @current().skips_words }
  @push(name, kind, inherited or @skips(name.trim_prefix(foreign)))
}

// Opens a part of a table that the page has no start tag for.
fn OpenElements.supply(edit self, name: Str) { @push(name, :frame, @current().is_skipped) }

fn OpenElements.open_foreign(edit self, tag: html.Tag) {
  if tag.is_self_closing { return }
  kind: Kind = if html.is_integration_tag(tag.name) { :html_holder } else { :graphics }
  @open_as(foreign + tag.name, kind)
}

fn OpenElements.close_from(edit self, at: Int) {
  while @stack.size > at { @close_current() }
}

fn OpenElements.close_current(edit self) { @remember(@pop()) }

fn OpenElements.close_optional(edit self, next: Str) {
  while elements.needs_no_end_tag(@current().name, next) { @close_current() }
}

// Formatting that's closed by anything but its own end tag begins again with the next words.
fn OpenElements.remember(edit self, closed: Element) {
  if closed.kind != :formatting { return }
  edit waiting = @to_reopen[@to_reopen.size - 1]
  if waiting.count(name => name == closed.name) < elements.max_reopened {
    waiting.insert(0, closed.name)
  }
}

fn OpenElements.reopen(edit self) {
  edit waiting = @to_reopen[@to_reopen.size - 1]
  if waiting.is_empty() { return }
  for name in replace(edit waiting, []) { @open(name) }
}

// Ends one element. Those that began inside it stay open, and what they hold is still inside it.
fn OpenElements.remove(edit self, at: Int) {
  inner = @pop_from(at + 1)
  _ = @pop()
  for element in inner {
    @push(element.name, element.kind, element.is_skipped)
    @stack[@stack.size - 1].skips_words = element.skips_words
  }
}

// ## The stack

fn OpenElements.push(edit self, name: Str, kind: Kind, is_skipped: Bool) {
  at = @stack.size
  var nearest = @current().nearest
  if kind.is_html { nearest.html = at }
  if kind.is_block { nearest.block = at }
  if kind.holds_items { nearest.item_holder = at }
  if kind.is_boundary { nearest.boundary = at }
  if kind == :cell { @to_reopen.push([]) }

  skips_words = if kind == :frame { @current().skips_words } else { is_skipped }
  @stack.push(Element { name, kind, is_skipped, skips_words, nearest })
  @positions.get_or_insert(name, []).push(at)
}

fn OpenElements.pop(edit self) -> Element {
  element = @stack.pop() else panic("the page itself is never closed")
  _ = @positions[element.name].pop()
  if element.kind == :cell { _ = @to_reopen.pop() }
  element
}

fn OpenElements.pop_from(edit self, at: Int) -> List<Element> {
  var popped = List<Element>()
  while @stack.size > at { popped.push(@pop()) }
  popped.reverse()
  popped
}

fn OpenElements.current(self) -> read Element { @stack[@stack.size - 1] }
fn OpenElements.innermost(self, name: Str) -> Int? { (try @positions.get(name)).last() }

fn OpenElements.innermost_of(self, names: [Str]) -> Int? {
  names.filter_map(name => @innermost(name)).max()
}

fn OpenElements.skips(self, name: Str) -> Bool {
  elements.is_never_shown(name) or @skipped.has(name)
}

fn OpenElements.is_in_head(self) -> Bool { @stack[@current().nearest.block].name == "head" }
fn OpenElements.is_in_graphics(self) -> Bool { @current().kind == :graphics }

fn OpenElements.is_in_scope(self, name: Str) -> Bool {
  @innermost(name) is some(at) and at >= @current().nearest.boundary
}

fn OpenElements.is_between_cells(self) -> Bool {
  @innermost_of(["caption", "table", "td", "template", "th"]) is some(at)
    and @stack[at].name == "table"
}
