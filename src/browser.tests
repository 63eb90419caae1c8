// Where a browser puts each word of a page's body, by the HTML standard's rules for building a
// tree. It follows them step by step for a sample of elements, and uses none of the program's code.
//
// As NOTES.md says, a table always ends a paragraph, and at most three of a name are reopened.

pub type Name =
  | a
  | b
  | i
  | span
  | br
  | div
  | p
  | nav
  | h1
  | h2
  | ul
  | li
  | dd
  | form
  | button
  | select
  | option
  | optgroup
  | input
  | ruby
  | rt
  | object
  | table
  | caption
  | tbody
  | tr
  | td
  | svg
  | foreignobject

data Node { name: Name, is_foreign: Bool = false, is_implied: Bool = false, parent: Int? = none }

// The numbers are positions in `nodes`.
pub type Browser {
  nodes: List<Node>,
  open: List<Int>,
  active: List<Int?>,  // the active formatting elements, with none for a marker
  form: Int?,
}

pub fn Browser.new() -> Browser { Browser { nodes: [], open: [], active: [], form: none } }

// Adds a word, and returns the elements around it that the page has a start tag for.
pub fn Browser.word(edit self) -> List<Name> {
  if not @is_in_picture() { @reconstruct() }
  var around = List<Name>(), parent = @parent_for(@open.last())
  while parent is some(id) {
    if not @nodes[id].is_implied { around.push(@nodes[id].name) }
    parent = @nodes[id].parent
  }

  around
}

pub fn Browser.is_in_picture(self) -> Bool {
  @open.last() is some(id) and @nodes[id].is_foreign and @nodes[id].name != :foreignobject
}

// ## Start tags

pub fn Browser.start(edit self, name: Name) {
  if name is :b | :i | :span | :br | :div | :p | :h1 | :h2 | :ul | :li | :dd | :ruby | :table {
    while @is_in_picture() { _ = @open.pop() }
  }

  if @is_in_picture() { return @insert(Node { name, is_foreign: true }) }
  if name is :caption | :tbody | :tr | :td { return @start_table_part(name) }
  match name {
    :table => if @table_mode() is some(:table | :tbody | :tr) { @pop_through([:table]) }
    :form => {
      if @form is not none { return }
      if @table_mode() is some(:table | :tbody | :tr) {
        @insert(Node { name })
        @form = @open.pop()
        return
      }
    }
    :li | :dd => for _, id in reverse copy @open {
      if @is_one_of(id, [name]) { @pop_through([name]) }
      if @is_special(id) and not @is_one_of(id, [:div, :p]) { break }
    }
    :button => if @has_in_scope([:button]) { @pop_through([:button]) }
    :select | :input => if @has_in_scope([:select]) {
      @pop_through([:select])
      if name == :select { return }
    }
    :option | :optgroup => if @has_in_scope([:select]) {
      @pop_implied(if name == :option { :optgroup } else { none })
    } else if @is_current([:option]) {
      _ = @open.pop()
    }
    :rt => if @has_in_scope([:ruby]) { @pop_implied() }
    :a => if @last_active(:a) is some(id) {
      @adopt(:a)
      @forget(id)
    }
    else => {}
  }

  if name is :div | :p | :nav | :h1 | :h2 | :ul | :li | :dd | :form | :table
      and @has_in_scope([:p], [:button]) {
    @pop_through([:p])
  }

  if name is :h1 | :h2 and @is_current([:h1, :h2]) { _ = @open.pop() }
  if name is not :div | :p | :nav | :h1 | :h2 | :ul | :li | :dd | :form | :table | :rt {
    @reconstruct()
  }

  if name is :br | :input { return }
  @insert(Node { name, is_foreign: name == :svg })
  if name is :a | :b | :i { @active.push(@open.last()) }
  if name == :object { @active.push(none) }
  if name == :form { @form = @open.last() }
}

fn Browser.start_table_part(edit self, name: Name) {
  mode = @table_mode() else return
  child: Name = match (mode, name) {
    (:table, :caption) | (:tr, :td) => name
    (:table, _) => :tbody
    (:tbody, :tr | :td) => :tr
    else => {
      @pop_through([mode])
      return @start_table_part(name)
    }
  }

  while not @is_current([mode]) { @pop() }
  @open.push(@create(Node { name: child, is_implied: child != name, parent: @open.last() }))
  if child is :caption | :td { @active.push(none) }
  if child != name { @start_table_part(name) }
}

// ## End tags

pub fn Browser.end(edit self, name: Name) {
  while name is :p | :br and @is_in_picture() { _ = @open.pop() }
  for at, id in reverse copy @open {
    if not @nodes[id].is_foreign { break }
    if @nodes[id].name == name { return @open.truncate(at) }
  }

  match name {
    :a | :b | :i => @adopt(name)
    :br => @start(:br)
    :form => if @form.take() is some(id) and @is_in_scope(id) {
      @pop_implied()
      @forget(id)
    }
    :table | :caption | :tbody | :tr | :td => if @innermost([name, :table]) == name {
      @pop_through([name])
    }
    :p => if @has_in_scope([:p], [:button]) { @pop_through([:p]) }
    :li => if @has_in_scope([:li], [:ul]) { @pop_through([:li]) }
    :h1 | :h2 => if @has_in_scope([:h1, :h2]) { @pop_through([:h1, :h2]) }
    :div | :nav | :ul | :dd | :button | :select | :object => if @has_in_scope([name]) {
      @pop_through([name])
    }
    else => for _, id in reverse copy @open {
      if @is_one_of(id, [name]) { return @pop_through([name]) }
      if @is_special(id) { return }
    }
  }
}

// The standard's "adoption agency algorithm".
fn Browser.adopt(edit self, name: Name) {
  for _ in 0..8 {
    id = @last_active(name) else return
    at = @open.find(id) else return @forget(id)
    if not @is_in_scope(id) { return }
    distance = @open[at..].find_where(inner => @is_special(inner)) else {
      while @open.size > at + 1 { @pop() }
      return @forget(id)
    }

    block = @open[at + distance]
    var parent = @parent_for(@open[..at].last()), bookmark = id
    for step, between in copy @open[at + 1..at + distance] {
      if distance - 1 - step <= 3 and @active.find(between) is some(entry) {
        bookmark = @create(Node { name: @nodes[between].name, parent })
        parent = bookmark
        @active[entry] = bookmark
        @open[@open.find(between) else panic("it's open")] = bookmark
      } else {
        @forget(between)
      }
    }

    @nodes[block].parent = parent
    clone = @create(Node { name })
    for edit child in @nodes {
      if child.parent == block { child.parent = clone }
    }

    @nodes[clone].parent = block
    @active.insert(1 + (@active.find(bookmark) else panic("it's active")), clone)
    @open.insert(1 + (@open.find(block) else panic("it's open")), clone)
    @forget(id)
  }
}

// ## The two lists

fn Browser.create(edit self, node: Node) -> Int {
  @nodes.push(node)
  @nodes.size - 1
}

fn Browser.insert(edit self, node: Node) {
  @open.push(@create(Node { ..node, parent: @parent_for(@open.last()) }))
}

// What's in a table but in none of its cells goes before the table.
fn Browser.parent_for(self, target: Int?) -> Int? {
  if not @is_one_of(try target, [:table, :tbody, :tr]) { return target }
  @nodes[@open.last_where(id => @is_one_of(id, [:table])) else panic("it's in one")].parent
}

fn Browser.forget(edit self, id: Int) {
  @open.retain(each => each != id)
  @active.retain(each => each != id)
}

fn Browser.pop(edit self) {
  id = @open.pop() else panic("one is open")
  if @is_one_of(id, [:td, :caption, :object]) { @active.truncate(@after_marker() - 1) }
  closed = @active[@after_marker()..]
    .filter_map(each => each)
    .filter(each => not @open.has(each) and @nodes[each].name == @nodes[id].name)
  if closed.size > 3 { @forget(id) }
}

fn Browser.pop_through(edit self, names: [Name]) {
  while not @is_current(names) { @pop() }
  @pop()
}

fn Browser.pop_implied(edit self, spared: Name? = none) {
  while @is_current([Name.dd, :li, :optgroup, :option, :p, :rt].filter(name => name != spared)) {
    @pop()
  }
}

fn Browser.reconstruct(edit self) {
  for at in @after_marker()..@active.size {
    if @active[at] is some(id) and not @open.has(id) {
      @insert(Node { name: @nodes[id].name })
      @active[at] = @open.last()
    }
  }
}

fn Browser.after_marker(self) -> Int { (@active.find_last_where(id => id is none) else -1) + 1 }

fn Browser.last_active(self, name: Name) -> Int? {
  @active[@after_marker()..].filter_map(id => id).filter(id => @nodes[id].name == name).last()
}

fn Browser.is_one_of(self, id: Int, names: [Name]) -> Bool {
  not @nodes[id].is_foreign and names.has(@nodes[id].name)
}

fn Browser.is_current(self, names: [Name]) -> Bool {
  @open.last() is some(id) and @is_one_of(id, names)
}

fn Browser.innermost(self, names: [Name]) -> Name? {
  @nodes[try @open.last_where(id => @is_one_of(id, names))].name
}

fn Browser.table_mode(self) -> Name? { @innermost([:table, :caption, :tbody, :tr, :td]) }

fn Browser.ends_scope(self, id: Int) -> Bool {
  @is_one_of(id, [:table, :caption, :td, :object, :select])
    or (@nodes[id].is_foreign and @nodes[id].name == :foreignobject)
}

fn Browser.is_special(self, id: Int) -> Bool {
  @ends_scope(id)
    or @is_one_of(id, [:div, :p, :nav, :h1, :h2, :ul, :li, :dd, :form, :button, :tbody, :tr])
}

fn Browser.is_in_scope(self, id: Int, also_ended_by: [Name] = []) -> Bool {
  @open.find(id) is some(at)
    and not @open[at + 1..].any(inner => @ends_scope(inner) or @is_one_of(inner, also_ended_by))
}

fn Browser.has_in_scope(self, names: [Name], also_ended_by: [Name] = []) -> Bool {
  @open.any(id => @is_one_of(id, names) and @is_in_scope(id, also_ended_by))
}
