// Follows which elements are open as a page is read. Pages leave end tags out and misplace them, so
// this has a browser's main rules for where an element ends. No tag searches the stack, since a
// tangled page can have thousands of elements open.
import html

type Element {
  name: Text,
  is_skipped: Bool,
  holds_graphics: Bool,  // its children are SVG or MathML
  nearest_block: Int?,   // its own position, or that of the innermost block around it
  has_ended: Bool = false,
}

pub type OpenElements {
  stack: List<Element>,
  positions: Map<Text, List<Int>>,  // where each name is in `stack`, unless it has ended
  skipped_count: Int,
}

pub fn OpenElements.new() -> OpenElements {
  OpenElements { stack: [], positions: Map(), skipped_count: 0 }
}

pub fn OpenElements.any_skipped(self) -> Bool { @skipped_count > 0 }
pub fn OpenElements.has(self, name: Str) -> Bool { @innermost(name) is not none }

pub fn OpenElements.start_tag(edit self, tag: html.Tag, is_skipped: Bool) {
  while @is_in_graphics() and html.is_breakout_tag(tag) { @close_from(@stack.size - 1) }
  if not @is_in_graphics() { @close_implied_by(tag.name) }

  is_graphics = @is_in_graphics() or tag.name is "svg" | "math"
  if html.is_void(tag.name) or (is_graphics and tag.is_self_closing) { return }

  at = @stack.size
  @stack.push(Element {
    name: tag.name,
    is_skipped,
    holds_graphics: is_graphics and not html.is_integration_tag(tag.name),
    nearest_block: if is_block(tag.name) { at } else { @nearest_block() },
  })

  @positions.get_or_insert(tag.name, []).push(at)
  if is_skipped { @skipped_count += 1 }
}

pub fn OpenElements.end_tag(edit self, name: Str) {
  at = (if headings.words().has(name) { @innermost_of(headings) } else { @innermost(name) })
    else return

  // A misplaced </p> or </font> doesn't end a <nav> that began inside its element.
  if @nearest_block() is some(block) and block > at {
    if name == "p" { return }
    if not is_block(name) and name is not "svg" | "math" { return @end(at) }
  }

  @close_from(at)
}

// A page's first words end its head.
pub fn OpenElements.text(edit self, words: Str) {
  if @stack.last()?.name == "head" and not words.is_blank() { @end_tag("head") }
}

fn OpenElements.close_implied_by(edit self, name: Str) {
  if name == "a" { @end_tag("a") }
  if @innermost_of(table_parents(name)) is some(at) { @close_from(at + 1) }
  while @nearest_block() is some(at) and is_ended_by(@stack[at].name, name) { @close_from(at) }
}

fn OpenElements.close_from(edit self, at: Int) {
  for inner in reverse at..@stack.size {
    if not @stack[inner].has_ended { @end(inner) }
  }

  @stack.truncate(at)
}

// Ends the innermost element of its name, and leaves open what began inside it.
fn OpenElements.end(edit self, at: Int) {
  edit element = @stack[at]
  element.has_ended = true
  _ = @positions[element.name].pop()
  if element.is_skipped { @skipped_count -= 1 }
}

fn OpenElements.innermost(self, name: Str) -> Int? { (try @positions.get(name)).last() }

fn OpenElements.innermost_of(self, names: Str) -> Int? {
  names.words().filter_map(name => @innermost(name)).max()
}

fn OpenElements.nearest_block(self) -> Int? { (try @stack.last()).nearest_block }
fn OpenElements.is_in_graphics(self) -> Bool { @stack.last()?.holds_graphics else false }

// ## HTML's rules

// The end tag of one heading ends any other.
const headings = "h1 h2 h3 h4 h5 h6"

// Whether the start tag `next` ends an element whose end tag may be left out.
fn is_ended_by(open: Str, next: Str) -> Bool {
  match open {
    "p" => ends_paragraph(next)
    "li" => next == "li"
    "dt" | "dd" => next is "dt" | "dd"
    "option" => next is "option" | "optgroup"
    "optgroup" => next == "optgroup"
    "rb" | "rp" | "rt" => next is "rb" | "rp" | "rt"
    "head" => not belongs_in_head(next)
    else => false
  }
}

// A part of a table ends all that's open inside the nearest of these.
table table_parents(name: Str) -> Str {
  "td" or "th" => "template table thead tbody tfoot tr"
  "tr"         => "template table thead tbody tfoot"
  "caption" or "colgroup" or "thead" or "tbody" or "tfoot" => "template table"
  else         => ""
}

fn belongs_in_head(name: Str) -> Bool {
  name is "base" | "basefont" | "bgsound" | "link" | "meta" | "noframes" | "noscript" | "script"
    | "style" | "template" | "title"
}

fn ends_paragraph(name: Str) -> Bool {
  name is "address" | "article" | "aside" | "blockquote" | "center" | "dd" | "details" | "dialog"
    | "dir" | "div" | "dl" | "dt" | "fieldset" | "figcaption" | "figure" | "footer" | "form" | "h1"
    | "h2" | "h3" | "h4" | "h5" | "h6" | "header" | "hgroup" | "hr" | "li" | "listing" | "main"
    | "menu" | "nav" | "ol" | "p" | "plaintext" | "pre" | "search" | "section" | "summary" | "table"
    | "ul" | "xmp"
}

// A block gives a page its structure, where an inline element such as <font> only dresses words.
fn is_block(name: Str) -> Bool {
  ends_paragraph(name)
    or table_parents(name) != ""
    or html.is_integration_tag(name)
    or name is "applet" | "body" | "button" | "head" | "html" | "marquee" | "noscript" | "object"
      | "optgroup" | "option" | "rb" | "rp" | "rt" | "ruby" | "select" | "template"
}
