// A simulated volume whose files can include other files, live.

pub module

import ./volume/block_map { BlockMap, Extent, FileId, stored_size, targets_of }
import ./volume/directory { Directory }
import ./volume/disk { Disk }
import ./volume/expansion
import ./volume/links { Links }
import ./volume/problem

pub type Problem = problem.Problem

// A position in an expanded file, or a number of its bytes. It can be far beyond the disk's size.
pub type Offset = Int where it >= 0

// Something to put in a file: bytes of its own, or a live inclusion of the file with this name.
pub type Part = bytes([u8]) | include(Str)

// Where an included file's bytes appear in the file that includes it.
pub data Inclusion { name: Text, offset: Int, size: Int }

pub type Volume {
  // The most bytes that the files can hold between them. An inclusion takes none of it.
  pub readonly capacity: Size,

  disk: Disk = Disk(),
  directory: Directory = Directory(),

  // If a file's map is stale, so is the map of every file that includes it.
  maps: List<BlockMap> = [],

  links: Links = Links(),

  // How many files and extents there were after the disk was last compacted.
  entries_compacted: Int = 0,
}

// Memory is taken as it's needed, so a generous capacity costs nothing.
pub fn Volume.new(capacity: Size) -> Volume { Volume { capacity } }

pub fn Volume.has(self, name: Str) -> Bool { @directory.ids.has(name) }

// Returns every file's name, sorted.
pub fn Volume.list(self) -> List<Text> { @directory.ids.keys().sorted() }

// How much of the capacity is taken.
pub fn Volume.bytes_used(self) -> Size { @disk.used }

// How much content has been read from the disk so far.
pub fn Volume.bytes_read(self) -> Int { @disk.bytes_read }

pub fn Volume.create(edit self, name: Str, parts: [Part] = []) fails Problem {
  if @has(name) { fail :already_exists(name) }

  // The file is added first, so that including itself is reported as the loop that it is.
  file = @add_file(name)
  @write(name, parts) catch refusal {
    @remove_file(file)
    fail refusal
  }
}

// Replaces all of a file's content. The files that include it go on doing so.
pub fn Volume.write(edit self, name: Str, parts: [Part]) fails Problem {
  file = @find(name)
  size = @admit(file, parts, kept: 0, freed: stored_size(@maps[file].extents))
  is_resized = @maps[file].is_stale() or @maps[file].size() != size
  extents = @store(file, parts)
  @discard(file, replace(edit @maps[file], BlockMap(extents)).extents)
  @finish_change(file, is_resized)
}

// Replaces count bytes from an offset, both as a reader would count them. The range can cover a
// whole inclusion, which takes it out of this file, but not part of one.
pub fn Volume.replace(edit self, name: Str, offset: Offset, count: Offset, parts: [Part])
    fails Problem {
  file = @find(name)
  old_size = @measure(file)
  if offset > old_size - count { fail :past_end(old_size) }
  cut = @maps[file].plan_cut(offset, offset + count) catch split {
    fail :inside_inclusion(@directory.names[split.target])
  }

  new_size = @admit(file, parts, kept: old_size - count, freed: stored_size(cut.removed))
  added = @store(file, parts)
  @maps[file].splice(cut, added, (left, right) => @disk.join(left, right))
  @discard(file, cut.removed)
  @finish_change(file, is_resized: new_size != old_size)
}

pub fn Volume.insert(edit self, name: Str, offset: Offset, parts: [Part]) fails Problem {
  @replace(name, offset, 0, parts)
}

pub fn Volume.append(edit self, name: Str, parts: [Part]) fails Problem {
  @insert(name, @size(name), parts)
}

pub fn Volume.erase(edit self, name: Str, offset: Offset, count: Offset) fails Problem {
  @replace(name, offset, count, [])
}

// Takes every direct inclusion of target out of a file, and returns how many there were. Unlike
// erase, it can single out an empty file, and it works on a file that's too large to read.
pub fn Volume.exclude(edit self, name: Str, target: Str) -> ignorable Size fails Problem {
  file = @find(name)
  excluded = @find(target)
  removed = @maps[file].exclude(excluded)
  @discard(file, removed)
  if not removed.is_empty() { @mark_users_stale(file) }
  removed.size
}

// Creates a file that holds what another expands to now. The copy includes nothing, so no change to
// another file reaches it, and it keeps no file from being destroyed.
pub fn Volume.freeze(edit self, name: Str, copy_name: Str) fails Problem {
  original = @find(name)
  if @has(copy_name) { fail :already_exists(copy_name) }
  size = @measure(original)
  @check_space(size)

  var content = @disk.store([])
  expansion.each_run(@maps, original, 0, size, run => @disk.extend_run(edit content, run))
  file = @add_file(copy_name)
  if size > 0 { @maps[file] = BlockMap([:run(content)]) }
}

// Destroys a file, unless another still includes it.
pub fn Volume.destroy(edit self, name: Str) fails Problem {
  spec is_unused = (old @directory.ids).get(name) is some(file)
    and every user: FileId { not (old @links).includes(user, file) }

  claim succeeds == is_unused
  claim if fails { identical(self, old self) }

  users = @included_by(name)
  if not users.is_empty() { fail :in_use(users) }
  @remove_file(@directory.ids[name])
  @compact_if_due()
}

// Returns the names of the files that include this one directly, sorted.
pub fn Volume.included_by(self, name: Str) -> List<Text> fails Problem {
  @names_of(@links.users_of(@find(name))).sorted()
}

// Returns the names of all the files in which this one appears, however indirectly, sorted.
pub fn Volume.where_used(self, name: Str) -> List<Text> fails Problem {
  @names_of(@links.routes_to(@find(name)).keys()).sorted()
}

// Returns the inclusions in a file's own block map, in order.
pub fn Volume.inclusions(edit self, name: Str) -> List<Inclusion> fails Problem {
  file = @open(name)
  map = @maps[file]
  var found = List<Inclusion>()
  for index, extent in map.extents {
    :inclusion(target) = extent else continue
    offset = map.start_of(index)
    found.push(Inclusion { name: @directory.names[target], offset, size: @maps[target].size() })
  }

  found
}

// Returns the size of the expanded file. Like the reads, it edits the volume only to recalculate
// offset tables.
pub fn Volume.size(edit self, name: Str) -> Int fails Problem {
  claim identical(@disk, old @disk)

  @measure(@find(name))
}

// Returns count bytes of the expanded file from an offset, or fewer if the file ends first.
pub fn Volume.read(edit self, name: Str, offset: Offset, count: Offset) -> List<u8> fails Problem {
  // Seeking reads nothing: the disk gives up only as many bytes as the caller gets.
  claim if succeeds { @bytes_read() == (old self).bytes_read() + result.size }

  file = @open(name)
  available = @maps[file].available(offset, count)
  var bytes = List<u8>()
  bytes.reserve_exact(available)
  @read_pieces(file, offset, available, piece => bytes.extend(piece))
  bytes
}

// Returns the whole expanded file. For one that may not fit in memory, use read_into.
pub fn Volume.read_all(edit self, name: Str) -> List<u8> fails Problem {
  @read(name, 0, Int.max_value())
}

// Fills a buffer from an offset, and returns how many bytes it got. That's less than the buffer's
// size only if the file ends first.
pub fn Volume.read_into(edit self, name: Str, offset: Offset, edit buffer: [u8]) -> Size
    fails Problem {
  claim if succeeds { @bytes_read() == (old self).bytes_read() + result }

  file = @open(name)
  var filled = 0
  @read_pieces(file, offset, @maps[file].available(offset, buffer.size), piece => {
    buffer[filled..filled + piece.size].copy_from(piece)
    filled += piece.size
  })

  filled
}

fn Volume.read_pieces(edit self, file: FileId, offset: Int, count: Int, receive: fn([u8])) {
  expansion.each_run(@maps, file, offset, offset + count, run => @disk.read(run, receive))
}

fn Volume.find(self, name: Str) -> FileId fails Problem {
  @directory.ids.get(name) else fail :not_found(name)
}

fn Volume.names_of(self, files: [FileId]) -> List<Text> {
  files.map(file => @directory.names[file])
}

// Finds a file, and brings its offset table up to date.
fn Volume.open(edit self, name: Str) -> FileId fails Problem {
  file = @find(name)
  _ = @measure(file)
  file
}

fn Volume.measure(edit self, file: FileId) -> Int fails Problem {
  expansion.measure(edit @maps, file) else fail :too_large(@directory.names[file])
}

// Makes every check on a change before any of it is done, and returns the file's new size. The
// change adds the parts, keeps this many expanded bytes, and frees this many stored ones.
fn Volume.admit(edit self, file: FileId, parts: [Part], kept: Int, freed: Size) -> Int
    fails Problem {
  var targets = List<FileId>(), stored = 0
  for part in parts {
    match part {
      :bytes(bytes) => stored += bytes.size
      :include(name) => targets.push(@find(name))
    }
  }

  @links.rank_above(file, targets) catch found { fail :would_loop(@names_of(found.files)) }

  @check_space(stored - freed)

  var size = i128(kept) + stored
  for target in targets { size += @measure(target) }
  Int.of(size) else fail :too_large(@directory.names[file])
}

fn Volume.check_space(self, growth: Int) fails Problem {
  free = @capacity - @disk.used
  if growth > free { fail :full(growth - free) }
}

// Stores the bytes and the back references of parts that were admitted, and returns their extents.
fn Volume.store(edit self, file: FileId, parts: [Part]) -> List<Extent> {
  var extents = List<Extent>()
  for part in parts {
    match part {
      :bytes(bytes) => if not bytes.is_empty() { extents.push(:run(@disk.store(bytes))) }
      :include(target) => extents.push(:inclusion(@directory.ids[target]))
    }
  }

  @links.add(file, targets_of(extents))
  extents
}

// Gives up the disk space and the back references of extents that have left a file.
fn Volume.discard(edit self, file: FileId, extents: [Extent]) {
  @disk.release(stored_size(extents))
  @links.remove(file, targets_of(extents))
}

// Drops the disk's garbage, and lays each file's runs out in order. Waiting until the garbage
// outweighs that work keeps its cost constant for each byte written.
fn Volume.compact_if_due(edit self) {
  if @disk.garbage() <= @disk.used + @entries_compacted { return }

  old_log = @disk.start_new_log()
  for edit map in @maps { map.move_runs(run => @disk.carry_over(old_log, run)) }
  @entries_compacted = @maps.sum(map => 1 + map.extents.size)
}

// Recalculates a changed file's own offset table. Its users' tables depend only on its size, and
// are left for whoever next reads them.
fn Volume.finish_change(edit self, file: FileId, is_resized: Bool) {
  _ = expansion.measure(edit @maps, file) else panic("admit checked the file's new size")
  if is_resized { @mark_users_stale(file) }
  @compact_if_due()
}

// This stops at a user that's stale already, since all the files above that one are too.
fn Volume.mark_users_stale(edit self, file: FileId) {
  @links.climb(file, user => @maps[user].mark_stale())
}

// Adds an empty file.
fn Volume.add_file(edit self, name: Str) -> FileId {
  proved require not @has(name)

  file = @directory.add(name)
  if file == @maps.size {
    @maps.push(BlockMap())
    @links.add_file()
  }

  file
}

// Removes a file that nothing includes.
fn Volume.remove_file(edit self, file: FileId) {
  proved require @directory.is_named(file)

  @discard(file, replace(edit @maps[file], BlockMap()).extents)
  @directory.remove(file)
}
