// Follows which elements are open as a page is read. Pages leave end tags out and misplace them, so
// this has a browser's rules for where an element ends. No tag searches the stack, since a tangled
// page can have thousands of elements open.
import html
import ./elements { Kind, headings }

// This begins the name of an SVG or MathML element, since HTML's rules don't apply to their <a>.
const foreign = "foreign "

// Mending misplaced formatting can leave the stack as deep as it was, so without this limit a
// hostile page could take hours.
const max_tangled_depth = 64

type Element { name: Text, kind: Kind, skips: Skips, nearest: Nearest }

// What's left out of an element, because the plan skips it or an element around it. The two only
// differ in a table's frame. A browser moves all but the table's own parts out of it, so a skipped
// table leaves out its cells, but not the words between them.
type Skips {
  table_parts: Bool = false,  // the rows, cells and the like that begin directly inside it
  words: Bool = false,        // its own words, and any other element that begins directly inside it
}

// The position of the innermost element of each sort, which may be the element itself.
type Nearest { html: Int = 0, block: Int = 0, item_holder: Int = 0, boundary: Int = 0 }

pub type OpenElements {
  skipped: [Text],
  stack: List<Element>,             // begins with the page itself, which nothing ends
  positions: Map<Text, List<Int>>,  // where each name is in `stack`
  to_reopen: List<List<Text>>,      // formatting that was cut short, in the page and each open cell
  form: Int? = none,                // which of the open forms the next </form> is for

  // Whether a skipped <html> or <body> has begun. Nothing ends those, so they aren't in `stack`.
  is_in_skipped_body: Bool = false,
}

pub fn OpenElements.new(skipped: [Text]) -> OpenElements {
  page = Element { name: "", kind: :cell, skips: Skips {}, nearest: Nearest {} }
  OpenElements { skipped, stack: [page], positions: Map(), to_reopen: [[]] }
}

// Whether words that come now are left out.
pub fn OpenElements.skips_words(self) -> Bool { @is_in_skipped_body or @current().skips.words }

pub fn OpenElements.is_in_title(self) -> Bool { @current().name == "title" }
pub fn OpenElements.has(self, name: Str) -> Bool { @innermost(name) is not none }

// Whether the innermost element is SVG or MathML.
pub fn OpenElements.is_in_foreign(self) -> Bool { not @current().kind.is_html }

pub fn OpenElements.text(edit self, words: Str) {
  if @is_in_head() and not words.is_blank() { @apply_end_tag("head") }
  if @current().kind is not :raw_text | :graphics { @reopen() }
}

// ## Start tags

pub fn OpenElements.start_tag(edit self, tag: html.Tag) {
  name = tag.name
  while @is_in_graphics() and html.is_breakout_tag(tag) { @close_current() }
  if @is_in_graphics() { return @open_foreign(tag) }

  if @is_in_head() and not elements.belongs_in_head(name) { @apply_end_tag("head") }
  if elements.is_table_part(name) { return @start_table_part(name) }
  match name {
    "html" | "body" => if @skipped.has(name) { @is_in_skipped_body = true }
    "head" if @stack.size > 1 => {}
    "form" if not @has("template") => @start_form()
    "select" if @is_in_scope("select") => @apply_end_tag("select")
    else => {
      @close_implied_by(name)
      kind = elements.kind_of(name)
      if elements.reopens_formatting(name, kind) { @reopen() }
      if name is "svg" | "math" {
        @open_foreign(tag)
      } else if not html.is_void(name) {
        @open_as(name, kind)
      }
    }
  }
}

fn OpenElements.close_implied_by(edit self, name: Str) {
  holder = @current().nearest.item_holder
  match name {
    "a" => {
      @apply_end_tag("a")

      // A link's start ends the last link even where an end tag wouldn't reach.
      if @innermost("a") is some(at)
          and @stack.size - at <= max_tangled_depth
          and (@innermost_of(elements.cells) else 0) < at < @current().nearest.boundary {
        @close_without_inner(at)
      }
    }
    "button" | "nobr" => @apply_end_tag(name)
    "input" | "keygen" | "textarea" => @apply_end_tag("select")
    "table" => if @is_between_cells() { @apply_end_tag("table") }
    "li" => if @stack[holder].name == "li" { @close_with_inner(holder) }
    "dd" | "dt" => if @stack[holder].name is "dd" | "dt" { @close_with_inner(holder) }
    "option" | "optgroup" if @is_in_scope("select") => @close_optional(name)
    "option" | "optgroup" => if @current().name == "option" { @close_current() }
    "rb" | "rp" | "rt" | "rtc" => if @is_in_scope("ruby") { @close_optional(name) }
    else => {}
  }

  if not elements.ends_paragraph(name) { return }
  if @within_reach("p") is some(at) { @close_with_inner(at) }
  if elements.is_heading(name) and elements.is_heading(@current().name) { @close_current() }
}

// A part of a table means nothing outside one.
fn OpenElements.start_table_part(edit self, name: Str) {
  parent = @innermost_of(elements.table_parents(name)) else return
  @close_inner(parent)
  if name is "col" | "colgroup" { return }  // They hold no words.

  if name is "tr" | "td" | "th" and @current().name == "table" { @supply("tbody") }
  if name is "td" | "th" and @current().name != "tr" { @supply("tr") }
  @open(name)
}

// A <form> is ignored until the last one has had its </form>.
fn OpenElements.start_form(edit self) {
  if @form is not none { return }
  @form = @positions.get("form")?.size else 0
  if @is_between_cells() { return }
  @close_implied_by("form")
  @open("form")
}

// ## End tags

pub fn OpenElements.end_tag(edit self, name: Str) {
  while @is_in_graphics() and name is "p" | "br" { @close_current() }
  if @is_in_foreign() and @innermost(foreign + name) is some(at) and at > @current().nearest.html {
    @close_with_inner(at)
  } else {
    @apply_end_tag(name)
  }
}

// Does what this HTML end tag does, whether the page has it or another tag implies it. That may be
// nothing, if its element isn't open or is out of reach.
fn OpenElements.apply_end_tag(edit self, name: Str) {
  if name == "br" { return @reopen() }  // It's read as <br>.
  if name == "form" and not @has("template") { return @end_form() }
  if elements.kind_of(name) == :formatting { return @end_formatting(name) }
  if @within_reach(name) is some(at) { @close_with_inner(at) }
}

// Returns the element that this end tag is for, unless one that began inside it stands in the way.
fn OpenElements.within_reach(self, name: Str) -> Int? {
  if @current().name == name { return @stack.size - 1 }
  at = try if elements.is_heading(name) { @innermost_of(headings) } else { @innermost(name) }
  nearest = @current().nearest
  obstacle = match name {
    "noscript" | "template" => 0
    "p" => max(nearest.boundary, @innermost_of(["button", "noscript"]) else 0)
    "li" => max(nearest.boundary, @innermost_of(["ol", "ul"]) else 0)
    _ if name == "table" or elements.is_table_part(name) =>
      @innermost_of(["table", "template"]) else 0
    _ if elements.kind_of(name) == :inline => nearest.block
    else => nearest.boundary
  }

  if at >= obstacle { at } else { none }
}

fn OpenElements.end_form(edit self) {
  number = @form.take() else return
  forms = @positions.get("form") else return
  at = forms.get(number) else return
  if at < @current().nearest.boundary { return }
  @close_optional("form")
  @close_without_inner(at)
}

fn OpenElements.end_formatting(edit self, name: Str) {
  edit waiting = @to_reopen[@to_reopen.size - 1]
  if waiting.find_last_where(each => each == name) is some(last) {
    _ = waiting.remove(last)
    return
  }

  at = @within_reach(name) else return
  if at == @stack.size - 1 { _ = @pop() } else if not @is_too_tangled(at) { @untangle(at) }
}

// A misplaced </font> doesn't end a <nav> that began inside its element. The <nav> moves out, with
// the formatting that's closest around it.
fn OpenElements.untangle(edit self, at: Int) {
  inner = @pop_inner(at)
  ended = @pop()

  var start = 0
  for _ in 0..elements.max_moved_blocks {
    rest = inner[start..]
    block = rest.find_where(element => element.kind.is_block) else {
      for _, element in reverse rest { @remember(element) }
      return
    }

    for around in rest[..block].last_items(elements.max_moved_formatting) {
      if around.kind == :formatting { @open(around.name) }
    }

    @open(rest[block].name)
    start += block + 1
  }

  // A browser gives up here, and leaves the element open.
  @open(ended.name)
  for element in inner[start..] { @open_as(element.name, element.kind) }
}

fn OpenElements.is_too_tangled(self, at: Int) -> Bool {
  if @stack.size - at <= max_tangled_depth { return false }
  var block = @stack.size
  for _ in 0..elements.max_moved_blocks {
    block = @stack[block - 1].nearest.block
    if block < at { return false }
  }

  true
}

// ## Opening and closing
//
// These go by position, once a tag's rules have chosen the element. An element's inner elements are
// those that began inside it and are still open.

fn OpenElements.open(edit self, name: Str) { @open_as(name, elements.kind_of(name)) }

fn OpenElements.open_as(edit self, name: Str, kind: Kind) {
  around = @current().skips
  inherited = if elements.is_table_part(name) { around.table_parts } else { around.words }
  is_skipped = inherited or @is_skipped_name(name.trim_prefix(foreign))
  words = if kind == :frame { around.words } else { is_skipped }
  @push(name, kind, Skips { table_parts: is_skipped, words })
}

// Opens a part of a table that the page has no start tag for.
fn OpenElements.supply(edit self, name: Str) { @push(name, :frame, @current().skips) }

fn OpenElements.open_foreign(edit self, tag: html.Tag) {
  if tag.is_self_closing { return }
  kind: Kind = if html.is_integration_tag(tag.name) { :html_holder } else { :graphics }
  @open_as(foreign + tag.name, kind)
}

fn OpenElements.close_current(edit self) { @remember(@pop()) }

fn OpenElements.close_inner(edit self, at: Int) {
  while @stack.size > at + 1 { @close_current() }
}

fn OpenElements.close_with_inner(edit self, at: Int) {
  @close_inner(at)
  @close_current()
}

// The inner elements stay open. A browser leaves them where they are on the page, inside the closed
// one, so they go on leaving out whatever they did.
fn OpenElements.close_without_inner(edit self, at: Int) {
  inner = @pop_inner(at)
  _ = @pop()
  for element in inner { @push(element.name, element.kind, element.skips) }
}

fn OpenElements.close_optional(edit self, next: Str) {
  while elements.needs_no_end_tag(@current().name, next) { @close_current() }
}

// Formatting that's closed by anything but its own end tag begins again with the next words.
fn OpenElements.remember(edit self, closed: Element) {
  if closed.kind != :formatting { return }
  edit waiting = @to_reopen[@to_reopen.size - 1]
  if waiting.count(name => name == closed.name) < elements.max_reopened {
    waiting.insert(0, closed.name)
  }
}

fn OpenElements.reopen(edit self) {
  edit waiting = @to_reopen[@to_reopen.size - 1]
  if waiting.is_empty() { return }
  for name in replace(edit waiting, []) { @open(name) }
}

// ## The stack
//
// Popping only takes an element off. Unlike closing, it doesn't remember formatting to reopen.

fn OpenElements.push(edit self, name: Str, kind: Kind, skips: Skips) {
  at = @stack.size
  var nearest = @current().nearest
  if kind.is_html { nearest.html = at }
  if kind.is_block { nearest.block = at }
  if kind.holds_items { nearest.item_holder = at }
  if kind.is_boundary { nearest.boundary = at }
  if kind == :cell { @to_reopen.push([]) }

  @stack.push(Element { name, kind, skips, nearest })
  @positions.get_or_insert(name, []).push(at)
}

fn OpenElements.pop(edit self) -> Element {
  element = @stack.pop() else panic("the page itself is never closed")
  _ = @positions[element.name].pop()
  if element.kind == :cell { _ = @to_reopen.pop() }
  element
}

// Returns the elements inside this one, outermost first.
fn OpenElements.pop_inner(edit self, at: Int) -> List<Element> {
  var popped = List<Element>()
  while @stack.size > at + 1 { popped.push(@pop()) }
  popped.reverse()
  popped
}

fn OpenElements.current(self) -> read Element { @stack[@stack.size - 1] }
fn OpenElements.innermost(self, name: Str) -> Int? { (try @positions.get(name)).last() }

fn OpenElements.innermost_of(self, names: [Str]) -> Int? {
  names.filter_map(name => @innermost(name)).max()
}

fn OpenElements.is_skipped_name(self, name: Str) -> Bool {
  elements.is_never_shown(name) or @skipped.has(name)
}

fn OpenElements.is_in_head(self) -> Bool { @stack[@current().nearest.block].name == "head" }
fn OpenElements.is_in_graphics(self) -> Bool { @current().kind == :graphics }

fn OpenElements.is_in_scope(self, name: Str) -> Bool {
  @innermost(name) is some(at) and at >= @current().nearest.boundary
}

fn OpenElements.is_between_cells(self) -> Bool {
  @innermost_of(["caption", "table", "td", "template", "th"]) is some(at)
    and @stack[at].name == "table"
}
