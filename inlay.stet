// A simulated volume whose files can include other files, live.

pub module

import ./volume/block_map { BlockMap, Extent, FileId, stored_size, targets_of }
import ./volume/disk { Disk }
import ./volume/expansion
import ./volume/links { Links }
import ./volume/problem

pub type Problem = problem.Problem

// A position in an expanded file, or a number of its bytes. It can be far beyond the disk's size.
pub type Offset = Int where it >= 0

// Something to put in a file: bytes of its own, or a live inclusion of the file with this name.
pub type Part = bytes([u8]) | include(Str)

pub type Volume {
  // The most bytes that the files can hold between them. An inclusion takes none of it.
  pub readonly capacity: Size,

  disk: Disk = Disk(),
  ids: Map<Text, FileId> = Map(),
  names: List<Text> = [],
  maps: List<BlockMap> = [],
  links: Links = Links(),
  vacant: List<FileId> = [],
}

// Memory is taken as it's needed, so a generous capacity costs nothing.
pub fn Volume.new(capacity: Size) -> Volume { Volume { capacity } }

pub fn Volume.has(self, name: Str) -> Bool { @ids.has(name) }

// Returns every file's name, sorted.
pub fn Volume.list(self) -> List<Text> { @ids.keys().sorted() }

// How much of the capacity is taken.
pub fn Volume.bytes_used(self) -> Size { @disk.used }

// How much content has been read from the disk so far.
pub fn Volume.bytes_read(self) -> Int { @disk.bytes_read }

pub fn Volume.create(edit self, name: Str, parts: [Part] = []) fails Problem {
  if @has(name) { fail :already_exists(name) }
  _ = @size_with(name, 0, parts)
  @check_space(parts.sum(part => if part is :bytes(bytes) { bytes.size } else { 0 }))
  id = @add_file(name)
  @maps[id] = BlockMap(@store(parts))
  @links.add(id, targets_of(@maps[id].extents))
}

// Destroys a file, unless another still includes it.
pub fn Volume.destroy(edit self, name: Str) fails Problem {
  users = @included_by(name)
  if not users.is_empty() { fail :in_use(users) }

  file = @ids[name]
  @discard(file, replace(edit @maps[file], BlockMap()).extents)
  @ids.swap_remove(name)
  @vacant.push(file)
}

// Returns the names of the files that include this one directly, sorted.
pub fn Volume.included_by(self, name: Str) -> List<Text> fails Problem {
  @names_of(@links.users_of(@find(name))).sorted()
}

// Returns the names of all the files in which this one appears, however indirectly, sorted.
pub fn Volume.where_used(self, name: Str) -> List<Text> fails Problem {
  @names_of(@links.routes_to(@find(name)).keys()).sorted()
}

// Returns the size of the expanded file. Like the reads, it edits the volume only to recalculate
// offset tables.
pub fn Volume.size(edit self, name: Str) -> Offset fails Problem { @maps[@open(name)].size() }

// Returns count bytes of the expanded file from an offset, or fewer if the file ends first.
pub fn Volume.read(edit self, name: Str, offset: Offset, count: Offset) -> List<u8> fails Problem {
  file = @open(name)
  available = @maps[file].available(offset, count)
  var bytes = List<u8>()
  bytes.reserve_exact(available)
  @read_pieces(file, offset, available, piece => bytes.extend(piece))
  bytes
}

// Returns the whole expanded file. For one that may not fit in memory, use read_into.
pub fn Volume.read_all(edit self, name: Str) -> List<u8> fails Problem {
  @read(name, 0, Int.max_value())
}

// Fills a buffer from an offset, and returns how many bytes it got. That's less than the buffer's
// size only if the file ends first.
pub fn Volume.read_into(edit self, name: Str, offset: Offset, edit buffer: [u8]) -> Size
    fails Problem {
  file = @open(name)
  var filled = 0
  @read_pieces(file, offset, @maps[file].available(offset, buffer.size), piece => {
    buffer[filled..filled + piece.size].copy_from(piece)
    filled += piece.size
  })

  filled
}

fn Volume.read_pieces(edit self, file: FileId, offset: Int, count: Int, receive: fn([u8])) {
  expansion.each_run(@maps, file, offset, offset + count, run => @disk.read(run, receive))
}

fn Volume.find(self, name: Str) -> FileId fails Problem {
  @ids.get(name) else fail :not_found(name)
}

fn Volume.names_of(self, files: [FileId]) -> List<Text> { files.map(file => @names[file]) }

// Finds a file, and brings its offset table up to date.
fn Volume.open(edit self, name: Str) -> FileId fails Problem {
  file = @find(name)
  if expansion.measure(edit @maps, file) is none { fail :too_large(name) }
  file
}

// Returns the size that a file would have if it kept this many bytes and gained these parts.
fn Volume.size_with(edit self, name: Str, kept: Int, parts: [Part]) -> Int fails Problem {
  var total = kept
  for part in parts {
    size = match part {
      :bytes(bytes) => bytes.size
      :include(target) => @size(target)
    }

    total = total.checked_add(size) else fail :too_large(name)
  }

  total
}

// Puts the parts' bytes on the disk, and returns the extents that stand for the parts.
fn Volume.store(edit self, parts: [Part]) -> List<Extent> {
  var extents = List<Extent>()
  for part in parts {
    match part {
      :bytes(bytes) => if not bytes.is_empty() { extents.push(:run(@disk.store(bytes))) }
      :include(target) => extents.push(:inclusion(@ids[target]))
    }
  }

  extents
}

// Gives up the disk space and the back references of extents that have left a file.
fn Volume.discard(edit self, file: FileId, extents: [Extent]) {
  @disk.release(stored_size(extents))
  @links.remove(file, targets_of(extents))
}

fn Volume.check_space(self, growth: Int) fails Problem {
  free = @capacity - @disk.used
  if growth > free { fail :full(growth - free) }
}

// Adds an empty file, whose name has to be unused.
fn Volume.add_file(edit self, name: Str) -> FileId {
  id = @vacant.pop() else { @add_slot() }
  @ids[name] = id
  @names[id] = name
  id
}

fn Volume.add_slot(edit self) -> FileId {
  @names.push("")
  @maps.push(BlockMap())
  @links.add_file()
  u32(@maps.size - 1)
}
