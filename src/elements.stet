// What HTML's rules for nesting say about each element.

// The end tag of an inline element doesn't reach past a block, and few reach past a boundary. A
// list item doesn't end one that began outside the nearest element that holds items.
// - Formatting isn't carried into a `cell`, or out of one.
// - A `frame` holds a table's cells, and its own words go outside the table.
// - `graphics` is SVG or MathML, and so is an `html_holder`, whose children are HTML.
pub table Kind | is_html: Bool | is_block: Bool | holds_items: Bool | is_boundary: Bool {
  inline       | true          | false          | false             | false
  formatting   | true          | false          | false             | false
  loose_block  | true          | true           | false             | false
  block        | true          | true           | true              | false
  raw_text     | true          | true           | true              | false
  select       | true          | true           | true              | true
  cell         | true          | true           | true              | true
  frame        | true          | true           | true              | true
  graphics     | false         | false          | false             | false
  html_holder  | false         | true           | true              | true
}

// The end tag of one heading ends any other.
pub const headings: [Str] = ["h1", "h2", "h3", "h4", "h5", "h6"]

// The elements of the kind `cell`.
pub const cells: [Str] = ["applet", "caption", "marquee", "object", "td", "template", "th"]

// These are a browser's own limits on mending misplaced formatting.
pub const max_reopened = 3          // formatting elements of one name that wait to begin again
pub const max_moved_blocks = 8      // blocks that one end tag moves out of its element
pub const max_moved_formatting = 3  // elements around such a block whose formatting moves with it

pub fn kind_of(name: Str) -> Kind {
  match name {
    "a" | "b" | "big" | "code" | "em" | "font" | "i" | "nobr" | "s" | "small" | "strike" | "strong"
      | "tt" | "u" => :formatting
    "address" | "div" | "p" => :loose_block
    "iframe" | "noembed" | "noframes" | "script" | "style" | "textarea" | "title" | "xmp" =>
      :raw_text
    "select" => :select
    "table" | "tbody" | "tfoot" | "thead" | "tr" => :frame
    "button" | "head" | "noscript" => :block
    _ if cells.has(name) => :cell
    else => if ends_paragraph(name) { :block } else { :inline }
  }
}

pub fn is_never_shown(name: Str) -> Bool {
  name is "script" | "style" | "template" | "svg" | "iframe" | "noframes" | "noembed"
}

pub fn is_heading(name: Str) -> Bool { headings.has(name) }

// Whether formatting that was cut short begins again at this start tag.
pub fn reopens_formatting(name: Str, kind: Kind) -> Bool {
  name is "applet" | "button" | "marquee" | "noscript" | "object" | "select" | "xmp"
    or not (kind.is_block
      or belongs_in_head(name)
      or name is "param" | "rb" | "rp" | "rt" | "rtc" | "source" | "track")
}

// Whether `open` ends by itself before an option, a part of a ruby or the end of a form.
pub fn needs_no_end_tag(open: Str, next: Str) -> Bool {
  match open {
    "optgroup" => next != "option"
    "rtc" => next is not "rp" | "rt"
    else => open is "dd" | "dt" | "li" | "option" | "p" | "rb" | "rp" | "rt"
  }
}

// A part of a table ends all that's open inside the nearest of these.
pub table table_parents(name: Str) -> [Str] {
  "td" or "th" => ["template", "table", "thead", "tbody", "tfoot", "tr"]
  "tr"         => ["template", "table", "thead", "tbody", "tfoot"]
  "caption" or "col" or "colgroup" or "thead" or "tbody" or "tfoot" => ["template", "table"]
  else         => []
}

pub fn is_table_part(name: Str) -> Bool { not table_parents(name).is_empty() }

pub fn belongs_in_head(name: Str) -> Bool {
  name is "base" | "basefont" | "bgsound" | "link" | "meta" | "noframes" | "noscript" | "script"
    | "style" | "template" | "title"
}

pub fn ends_paragraph(name: Str) -> Bool {
  is_heading(name)
    or name is "address" | "article" | "aside" | "blockquote" | "center" | "dd" | "details"
      | "dialog" | "dir" | "div" | "dl" | "dt" | "fieldset" | "figcaption" | "figure" | "footer"
      | "form" | "header" | "hgroup" | "hr" | "li" | "listing" | "main" | "menu" | "nav" | "ol"
      | "p" | "plaintext" | "pre" | "search" | "section" | "summary" | "table" | "ul" | "xmp"
}
