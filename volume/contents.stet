// What the files hold, in the spec's terms. It has no disk, offset tables or back references, and
// exists only for claims.

part proofs/contents

import ./file_id { FileId }

// A file's source is the list of its own bytes and its inclusions.
pub spec type Cell = byte(u8) | inclusion(FileId)

// A cell that gives its included file's name, which means the same on any volume.
pub spec type NamedCell = byte(u8) | inclusion(Text)

pub spec fn with_names(source: [Cell], names: [Text]) -> [NamedCell] {
  source.map(cell => cell.with_name(names))
}

pub spec fn Cell.with_name(self, names: [Text]) -> NamedCell {
  match self {
    :byte(byte) => :byte(byte)
    :inclusion(file) => :inclusion(names.get(file) else "")
  }
}

pub spec fn byte_cells(bytes: [u8]) -> [Cell] { bytes.map(byte => Cell.byte(byte)) }

pub spec fn times_included(source: [Cell], file: FileId) -> Int {
  source.count(cell => cell == :inclusion(file))
}

// How many of a source's cells are bytes of its own.
pub spec fn own_size(source: [Cell]) -> Int { source.count(cell => cell is :byte(_)) }

// Whether a source includes nothing.
pub spec fn is_plain(source: [Cell]) -> Bool {
  every cell in source { cell is :byte(_) }
}

// A source with each inclusion of one file turned into an inclusion of another.
pub spec fn redirected(source: [Cell], from: FileId, to: FileId) -> [Cell] {
  source.map(cell => if cell == :inclusion(from) { Cell.inclusion(to) } else { cell })
}

pub spec fn all_redirected(sources: [[Cell]], from: FileId, to: FileId) -> [[Cell]] {
  sources.map(source => redirected(source, from, to))
}

// A source with each inclusion replaced by that file's document.
pub spec fn expand(source: [Cell], documents: [[u8]]) -> [u8] {
  source.flat_map(cell => cell.expand(documents))
}

pub spec fn Cell.expand(self, documents: [[u8]]) -> [u8] {
  match self {
    :byte(byte) => [byte]
    :inclusion(file) => documents.get(file) else []
  }
}

// Each list has an entry for every FileId.
pub spec type Contents {
  pub readonly sources: List<List<Cell>>,
  pub readonly documents: List<List<u8>>,
  pub readonly heights: List<Int>,
}
  claim @documents.size == @sources.size and is_layered(@sources, @heights)
  // This defines the fully expanded document. As there are no loops, it has just one solution.
  claim every file, source in @sources { @documents[file] == expand(source, @documents) }

// Whether each file is higher than all those that it includes.
pub spec fn is_layered(sources: [[Cell]], heights: [Int]) -> Bool {
  heights.size == sources.size
    and (every height in heights { height >= 0 })
    and every file, source in sources {
      every cell in source {
        if cell is :inclusion(target) { target < sources.size and heights[target] < heights[file] }
      }
    }
}

pub spec fn Contents.empty() -> Contents { Contents { sources: [], documents: [], heights: [] } }

pub spec fn Contents.own_size(self) -> Int {
  claim every source in @sources { own_size(source) <= result }

  @sources.sum(source => own_size(source))
}

pub spec fn Contents.total_size(self, files: [FileId]) -> Int {
  files.sum(file => (@documents.get(file) else []).size)
}

// Whether one file is another, or includes it, however indirectly.
pub spec fn Contents.leads_to(self, from: FileId, to: FileId) -> Bool {
  require from < @sources.size
  decreases @heights[from]

  from == to or any cell in @sources[from] { cell is :inclusion(next) and @leads_to(next, to) }
}

pub spec fn Contents.with_empty_file(self) -> Contents {
  opaque

  claim result.sources == @sources + [[]] and result.documents == @documents + [[]]

  prove every source in @sources {
    expand(source, @documents) == expand(source, @documents + [[]])
  } by {
    expands_alike(source, @documents, @documents + [[]])
  }

  Contents { sources: @sources + [[]], documents: @documents + [[]], heights: @heights + [0] }
}

// Expands every document afresh.
pub spec fn Contents.of(sources: [[Cell]], heights: [Int]) -> Contents {
  opaque

  require is_layered(sources, heights)
  claim result.sources == sources and result.heights == heights

  depth = heights.sum() + 1
  prove depth >= 0 and every height in heights { height < depth }
  expansion_settles(sources, heights, depth)
  Contents { sources, documents: expand_all(sources, depth), heights }
}

// Changes one source.
pub spec fn Contents.with_source(self, file: Int, source: [Cell], heights: [Int]) -> Contents {
  opaque

  require 0 <= file < @sources.size, is_layered(@sources.with_item_at(file, source), heights)
  claim result.sources == @sources.with_item_at(file, source)
  claim result.documents[file] == expand(source, @documents)

  sources = @sources.with_item_at(file, source)
  changed = Contents.of(sources, heights)
  same_below(changed, self, heights[file])
  prove sources[file] == source
  expands_alike(source, changed.documents, @documents)
  changed
}

// Each file's document, if inclusions are followed only this deep.
spec fn expand_all(sources: [[Cell]], depth: Int) -> [[u8]] {
  claim result.size == sources.size

  if depth <= 0 { return sources.map(_ => List<u8>()) }
  below = expand_all(sources, depth - 1)
  sources.map(source => expand(source, below))
}
