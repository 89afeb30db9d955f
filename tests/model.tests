// The plain version of a volume, written from SPEC.md. It has no disk, offset tables or back
// references, and works everything out afresh. It shares only Problem with the real one.

import inlay { Problem }

pub type Cell = byte(u8) | include(Text)

pub data Model { capacity: Int, files: Map<Text, List<Cell>> = Map(), frozen: Set<Text> = Set() }

pub fn Model.cells(self, name: Str) -> List<Cell> fails Problem {
  @files.get(name) else fail :not_found(name)
}

pub fn Model.expand(self, name: Str) -> List<u8> fails Problem {
  @cells(name).flat_map(cell => @expand_cell(cell))
}

fn Model.expand_cell(self, cell: Cell) -> List<u8> fails Problem {
  match cell {
    :byte(byte) => [byte]
    :include(name) => @expand(name)
  }
}

fn Model.shows(self, cells: [Cell], name: Str) -> Bool {
  cells.any(cell => cell is :include(other) and (other == name or @shows(@files[other], name)))
}

// One of the shortest chains of inclusions from one file down to another.
fn Model.route(self, from: Str, to: Str) -> List<Text>? {
  start: List<Text> = [from]
  if from == to { return start }
  routes =
    @files[from].filter_map(cell => if cell is :include(next) { @route(next, to) } else { none })
  start + (try routes.min_by(route => route.size))
}

pub fn Model.included_by(self, name: Str) -> List<Text> {
  @files.filter((_, cells) => cells.has(:include(name))).keys().sorted()
}

pub fn Model.where_used(self, name: Str) -> List<Text> {
  @files.filter((_, cells) => @shows(cells, name)).keys().sorted()
}

// These files and all that they include, sorted.
pub fn Model.with_included(self, names: [Text]) -> List<Text> fails Problem {
  for name in names { _ = @cells(name) }
  inclusions = names.map(name => Cell.include(name))
  @files.keys().filter(name => @shows(inclusions, name)).sorted()
}

// Each inclusion's name, offset and size.
pub fn Model.inclusions(self, name: Str) -> List<(Text, Int, Int)> fails Problem {
  var found = List<(Text, Int, Int)>(), at = 0
  for cell in @cells(name) {
    size = @expand_cell(cell).size
    if cell is :include(target) { found.push((target, at, size)) }
    at += size
  }

  found
}

pub fn Model.bytes_used(self) -> Int {
  @files.values().sum(cells => cells.count(cell => cell is :byte(_)))
}

pub fn Model.create(edit self, name: Str, cells: [Cell]) fails Problem {
  if @files.has(name) { fail :already_exists(name) }
  @set(name, cells)
}

pub fn Model.write(edit self, name: Str, cells: [Cell]) fails Problem {
  @refuse_if_frozen(name)
  _ = @cells(name)
  @set(name, cells)
}

pub fn Model.replace(edit self, name: Str, start: Int, count: Int, cells: [Cell]) fails Problem {
  @refuse_if_frozen(name)
  end = start + count
  size = @expand(name).size
  if end > size { fail :past_end(size) }

  var before = List<Cell>(), after = List<Cell>(), at = 0
  for cell in @files[name] {
    next = at + @expand_cell(cell).size
    if cell is :include(target) and (at < start < next or at < end < next) {
      fail :inside_inclusion(target)
    }

    if next <= start { before.push(cell) } else if at >= end { after.push(cell) }
    at = next
  }

  @set(name, before + cells + after)
}

pub fn Model.exclude(edit self, name: Str, target: Str) fails Problem {
  @refuse_if_frozen(name)
  kept = @cells(name).filter(cell => cell != :include(target))
  _ = @cells(target)
  @set(name, kept)
}

pub fn Model.supersede(edit self, old_name: Str, new_name: Str) -> List<Text> fails Problem {
  _ = @cells(old_name)
  _ = @cells(new_name)
  if old_name == new_name { return [] }

  users = @included_by(old_name)
  loops = users.filter_map(user => [user] + (try @route(new_name, user)))
  if loops.min_by(names => names.size) is some(shortest) { fail :would_loop(shortest) }

  for user in users {
    for edit cell in @files[user] {
      if cell == :include(old_name) { cell = :include(new_name) }
    }
  }

  users
}

pub fn Model.freeze(edit self, name: Str, copy_name: Str) fails Problem {
  @create(copy_name, @expand(name).map(byte => Cell.byte(byte)))
  @frozen.add(copy_name)
}

pub fn Model.destroy(edit self, name: Str) fails Problem {
  _ = @cells(name)
  if not @included_by(name).is_empty() { fail :in_use(@included_by(name)) }
  @files.swap_remove(name)
  @frozen.swap_remove(name)
}

fn Model.refuse_if_frozen(self, name: Str) fails Problem {
  if @frozen.has(name) { fail :frozen(name) }
}

// Tries the change on a copy, and keeps it if it breaks no rule.
fn Model.set(edit self, name: Str, cells: [Cell]) fails Problem {
  var changed = self
  changed.files[name] = cells
  for cell in cells {
    if cell is :include(target) { _ = changed.cells(target) }
  }

  for cell in cells {
    if cell is :include(target) and @route(target, name) is some(route) {
      fail :would_loop([name] + route)
    }
  }

  if changed.bytes_used() > @capacity { fail :full(changed.bytes_used() - @capacity) }
  self = changed
}
