// A simulated volume whose files can include other files, live.

pub module

import ./volume/block_map { BlockMap, FileId, stored_size }
import ./volume/disk { Disk }
import ./volume/problem

pub type Problem = problem.Problem

// A position in an expanded file, or a number of its bytes. It can be far beyond the disk's size.
pub type Offset = Int where it >= 0

pub type Volume {
  // The most bytes that the files can hold between them.
  pub readonly capacity: Size,

  disk: Disk = Disk(),
  ids: Map<Text, FileId> = Map(),
  maps: List<BlockMap> = [],
  vacant: List<FileId> = [],
}

// Memory is taken as it's needed, so a generous capacity costs nothing.
pub fn Volume.new(capacity: Size) -> Volume { Volume { capacity } }

pub fn Volume.has(self, name: Str) -> Bool { @ids.has(name) }

// Returns every file's name, sorted.
pub fn Volume.list(self) -> List<Text> { @ids.keys().sorted() }

// How much of the capacity is taken.
pub fn Volume.bytes_used(self) -> Size { @disk.used }

// How much content has been read from the disk so far.
pub fn Volume.bytes_read(self) -> Int { @disk.bytes_read }

pub fn Volume.create(edit self, name: Str, bytes: [u8]) fails Problem {
  if @has(name) { fail :already_exists(name) }
  @check_space(bytes.size)
  id = @add_file(name)
  @maps[id] = BlockMap([:run(@disk.store(bytes))])
  @maps[id].measure_next(bytes.size)
}

pub fn Volume.destroy(edit self, name: Str) fails Problem {
  id = @find(name)
  @disk.release(stored_size(@maps[id].extents))
  @maps[id] = BlockMap()
  @ids.swap_remove(name)
  @vacant.push(id)
}

pub fn Volume.size(self, name: Str) -> Offset fails Problem { @maps[@find(name)].size() }

// Returns count bytes from an offset, or fewer if the file ends first.
pub fn Volume.read(edit self, name: Str, offset: Offset, count: Offset) -> List<u8> fails Problem {
  var bytes = List<u8>()
  map = @maps[@find(name)]
  if map.extents.get(map.seek(offset)) is some(:run(run)) {
    @disk.read(
      run.part(offset, offset + min(count, run.size - offset)),
      piece => bytes.extend(piece),
    )
  }

  bytes
}

fn Volume.find(self, name: Str) -> FileId fails Problem {
  @ids.get(name) else fail :not_found(name)
}

fn Volume.check_space(self, growth: Int) fails Problem {
  free = @capacity - @disk.used
  if growth > free { fail :full(growth - free) }
}

// Adds an empty file, whose name has to be unused.
fn Volume.add_file(edit self, name: Str) -> FileId {
  id = @vacant.pop() else { @add_slot() }
  @ids[name] = id
  id
}

fn Volume.add_slot(edit self) -> FileId {
  @maps.push(BlockMap())
  u32(@maps.size - 1)
}
