// A simulated volume whose files can include other files, live.

pub module

must only panic explicitly
must terminate

part changing, loading, saving, steps, terms, volume/proofs/saving, volume/proofs/volume

import ./volume/block_map { BlockMap, Cut, Measurement, all_spell, have_same_extents, tables_agree }
import ./volume/contents as model {
  Contents, all_redirected, byte_cells, expand, own_size, times_included, with_names,
}
import ./volume/directory { Directory }
import ./volume/disk { Disk, Log, Run }
import ./volume/expansion { Runs }
import ./volume/extent {
  Extent, inclusions_of, redirected, run_bytes, stored_size, targets_of, width_of,
}
import ./volume/file_id { FileId }
import ./volume/image as images {
  Anchor, SavedFile, are_inside, are_sound, have_distinct_names, have_loop, names_in, own_bytes_in,
  sources_in, weave,
}
import ./volume/links as back { Links }
import ./volume/offset_tables { keeps_measured_maps }
import ./volume/problem
import ./volume/ranking
import ./volume/spelling { are_in, cells_of, spell }

pub type Problem = problem.Problem

// One byte or inclusion in a file's source. Only claims use these.
pub type Cell = model.Cell
pub type NamedCell = model.NamedCell

// A position in an expanded file, or a number of its bytes. It can be far beyond the disk's size.
pub type Offset = Int where it >= 0

// Something to put in a file: bytes of its own, or a live inclusion of the file with this name.
pub type Part = bytes([u8]) | include(Str)

// Where an included file's bytes appear in the file that includes it.
pub data Inclusion { name: Text, offset: Int, size: Int }

pub type Volume {
  // The most bytes that the files can hold between them. An inclusion takes none of it.
  pub readonly capacity: Size,

  disk: Disk = Disk(),
  directory: Directory = Directory(),

  maps: List<BlockMap> = [],

  links: Links = Links(),

  contents: ProofOnly<Contents> = proof_only(Contents.empty()),
}
  claim @directory.names.size == @maps.size
  // The block maps and the disk hold each file's source.
  claim all_spell(@maps, @disk.logs, @contents.sources)
  claim every file, source in @contents.sources { @directory.is_named(file) or source == [] }
  // The back references match the inclusions, and every file that's included exists.
  claim @links.mirror(@contents.sources)
  claim every user: FileId {
    every file: FileId { @links.count(user, file) == 0 or @directory.is_named(file) }
  }
  // No offset table counts on a file that's unmeasured, or on a size that has changed.
  claim tables_agree(@maps, [])
  // The space in use is just the files' own bytes, and they fit in the capacity.
  claim @disk.used == @contents.own_size() and @disk.used <= @capacity
  claim every file, source in @contents.sources { @disk.logs[file].used == own_size(source) }
  // A frozen copy includes nothing, and keeps its source for as long as it exists.
  claim every file, source in @contents.sources {
    if @directory.frozen[file] { model.is_plain(source) }
  }
  claim every pub method {
    every name: Text {
      if (old self).is_frozen(name) and @has(name) { @keeps(old self, name) }
    }
  }
  claim every pub method { @capacity == old @capacity }
  // A call that's refused changes no file.
  claim every pub method {
    if fails { @keeps_all(old self) }
  }

// Memory is taken as it's needed, so a generous capacity costs nothing.
pub fn Volume.new(capacity: Size) -> Volume {
  claim result.capacity == capacity and every name: Text { not result.has(name) }

  Volume { capacity }
}

pub fn Volume.has(self, name: Str) -> Bool { @directory.ids.has(name) }

// Returns every file's name, sorted.
pub fn Volume.list(self) -> List<Text> { @directory.ids.keys().sorted() }

// How much of the capacity is taken.
pub fn Volume.bytes_used(self) -> Size { @disk.used }

// How much content has been read from the disk so far.
pub fn Volume.bytes_read(self) -> Int { @disk.bytes_read }

pub fn Volume.create(edit self, name: Str, parts: [Part] = []) fails Problem {
  spec was = old self

  claim succeeds
    == (not was.has(name) and was.has_targets(parts) and was.has_room(parts, kept: 0, freed: 0))
  claim if fails :would_loop(shown) { shown == [name, name] and was.is_loop(shown, name, parts) }
  claim @keeps_all_but(old self, name)
  claim if succeeds {
    @has(name) and not @is_frozen(name) and @source(name) == @source_of(parts)
  }

  if @has(name) { fail :already_exists(name) }

  // The file is added first, so that including itself is reported as the loop that it is.
  file = @add_file(name, is_frozen: false)
  proof new_file_admits(was, self, name, parts)
  @write(name, parts) catch refusal {
    @remove_file(file)
    fail refusal
  }
}

// Replaces all of a file's content. The files that include it go on doing so.
pub fn Volume.write(edit self, name: Str, parts: [Part]) fails Problem {
  spec was = old self
  spec are_names_good = was.has(name) and not was.is_frozen(name) and was.has_targets(parts)

  claim if (old self).is_frozen(name) { fails Problem.frozen(name) }
  claim succeeds
    == (are_names_good
      and not was.would_loop(name, parts)
      and was.has_room(parts, kept: 0, freed: own_size(was.source(name))))
  claim if are_names_good and was.would_loop(name, parts) { fails :would_loop(_) }
  claim if fails :would_loop(shown) { was.is_loop(shown, name, parts) }
  claim @keeps_all_but(old self, name) and identical(@directory, old @directory)
  claim if succeeds {
    @source(name) == @source_of(parts)
  } else {
    @contents == old @contents and identical(@links.users, old @links.users)
  }

  file = @find_writable(name)
  proof spelling.counts_agree(@maps[file].extents, @disk.bytes(file))
  @admit(file, parts, kept: 0, freed: stored_size(@maps[file].extents))

  change = @begin_change(file)
  discard_all(edit @disk, edit @links, file, @maps[file].extents)
  @maps[file] = BlockMap(store(edit @disk, edit @links, @directory, file, parts))
  @contents = change.finish(edit @maps, @disk, @links)
}

// Replaces count bytes from an offset, both as a reader would count them. The range can cover a
// whole inclusion, which takes it out of this file, but not part of one.
pub fn Volume.replace(edit self, name: Str, offset: Offset, count: Offset, parts: [Part])
    fails Problem {
  claim if (old self).is_frozen(name) { fails Problem.frozen(name) }
  claim if (old self).can_replace(name, offset, count, parts) { succeeds }
  claim if succeeds { @has_replaced(old self, name, offset, count, parts) }
  claim if (old self).edit_would_loop(name, offset, count, parts) { fails :would_loop(_) }
  claim if fails :would_loop(shown) { (old self).is_loop(shown, name, parts) }

  // The order of these checks decides which refusal a caller gets.
  file = @find_writable(name)
  size = @measure(file)
  if offset > size - count { fail :past_end(size) }
  cut = @plan_cut(file, offset, offset + count)
  @admit(file, parts, kept: size - count, freed: stored_size(cut.removed))
  proof cut_makes_room(self, name, cut, offset, offset + count, @source_of(parts))

  change = @begin_change(file)
  splice_parts(edit @maps[file], edit @disk, edit @links, @directory, file, cut, parts)
  @contents = change.finish(edit @maps, @disk, @links)
}

pub fn Volume.insert(edit self, name: Str, offset: Offset, parts: [Part]) fails Problem {
  claim if (old self).is_frozen(name) { fails Problem.frozen(name) }
  claim if (old self).can_replace(name, offset, 0, parts) { succeeds }
  claim if succeeds { @has_replaced(old self, name, offset, 0, parts) }
  claim if (old self).edit_would_loop(name, offset, 0, parts) { fails :would_loop(_) }
  claim if fails :would_loop(shown) { (old self).is_loop(shown, name, parts) }

  @replace(name, offset, 0, parts)
}

pub fn Volume.append(edit self, name: Str, parts: [Part]) fails Problem {
  spec end = (old self).document(name).size

  claim if (old self).is_frozen(name) { fails Problem.frozen(name) }
  claim if (old self).can_replace(name, end, 0, parts) { succeeds }
  claim if succeeds { @has_replaced(old self, name, end, 0, parts) }
  claim if (old self).edit_would_loop(name, end, 0, parts) { fails :would_loop(_) }
  claim if fails :would_loop(shown) { (old self).is_loop(shown, name, parts) }

  proof frozen_copy_is_readable(self, name)
  @insert(name, @size(name), parts)
}

pub fn Volume.erase(edit self, name: Str, offset: Offset, count: Offset) fails Problem {
  claim if (old self).is_frozen(name) { fails Problem.frozen(name) }
  claim if (old self).can_replace(name, offset, count, []) { succeeds }
  claim if succeeds { @has_replaced(old self, name, offset, count, []) }

  @replace(name, offset, count, [])
}

// Takes every direct inclusion of target out of a file, and returns how many there were. Unlike
// erase, it can single out an empty file, and it works on a file that's too large to read.
pub fn Volume.exclude(edit self, name: Str, target: Str) -> ignorable Size fails Problem {
  claim if (old self).is_frozen(name) { fails Problem.frozen(name) }
  claim succeeds == (@has(name) and not @is_frozen(name) and @has(target))
  claim @keeps_all_but(old self, name) and identical(@directory, old @directory)
  claim if succeeds {
    @directory.ids.get(target) is some(gone)
      and @source(name) == (old self).source(name).filter(cell => cell != :inclusion(gone))
      and result == times_included((old self).source(name), gone)
  }

  file = @find_writable(name)
  excluded = @find(target)
  proof spelling.excluding_keeps_the_rest(@maps[file].extents, excluded, @disk.bytes(file))
  proof spelling.counts_agree(@maps[file].extents, @disk.bytes(file))

  change = @begin_change(file)
  removed = @maps[file].exclude(excluded)
  discard(edit @disk, edit @links, file, removed)
  proof spelling.counts_agree(@maps[file].extents, @disk.bytes(file))
  @contents = change.finish(edit @maps, @disk, @links)
  removed.size
}

// Turns every direct inclusion of one file into an inclusion of another, and returns the names of
// the files that it changed, sorted. If the new file includes the old one, however indirectly,
// that's refused as a loop.
pub fn Volume.supersede(edit self, old_name: Str, new_name: Str) -> ignorable List<Text>
    fails Problem {
  spec was = old self

  claim if not was.has(old_name) {
    fails Problem.not_found(old_name)
  } else if not was.has(new_name) {
    fails Problem.not_found(new_name)
  } else if old_name != new_name and was.leads_to(new_name, old_name) {
    fails :would_loop(shown) and was.is_superseding_loop(shown, old_name, new_name)
  } else {
    succeeds
  }

  claim if succeeds { @has_superseded(was, old_name, new_name) }
  claim if succeeds {
    every user: Text {
      result.has(user) == (old_name != new_name and was.includes(user, old_name))
    }
  }

  // No file is left with the retired notice, or without its successor.
  claim if succeeds and old_name != new_name {
    every user: Text {
      not @includes(user, old_name)
        and @includes(user, new_name)
          == (was.includes(user, old_name) or was.includes(user, new_name))
    }
  }

  // The old file reads as it did.
  claim @document(old_name) == was.document(old_name)

  // Nothing is read or stored, and no file is added, removed or thawed.
  claim identical(@disk, was.disk) and identical(@directory, was.directory)

  from = @find(old_name)
  to = @find(new_name)
  if from == to { return [] }
  @admit_successor(from, to)

  users = @links.users_of(from)
  proof users_are_includers(self, from)
  @redirect(users, from, to)
  proof model.redirected_file_stays(was.contents, @contents, from, to)
  @sorted_names(users)
}

// Creates a read-only file that holds what another expands to now. The copy includes nothing, so no
// change to another file reaches it, and it keeps no file from being destroyed.
pub fn Volume.freeze(edit self, name: Str, copy_name: Str) fails Problem {
  spec document = (old self).document(name)

  claim succeeds
    == ((old self).has(name)
      and not (old self).has(copy_name)
      and old @disk.used + document.size <= @capacity)
  claim if succeeds {
    @is_frozen(copy_name) and @source(copy_name) == byte_cells(document)
  }

  claim @keeps_all_but(old self, copy_name)

  original = @find(name)
  if @has(copy_name) { fail :already_exists(copy_name) }
  @check_space(@measure(original))

  bytes = @read_all(name)
  file = @add_file(copy_name, is_frozen: true)
  spec before = self
  own = @disk.adopt(file, bytes)
  @maps[file] = BlockMap(extents_of(own, [], proof_only(@disk.logs[file])))
  proof unused_file_may_change(before, @maps, file)
  prove spell(@maps[file].extents, @disk.bytes(file), byte_cells(document))
  @contents = proof_only(rewritten(@contents, @links, file, byte_cells(document)))
}

// Destroys a file, unless another still includes it.
pub fn Volume.destroy(edit self, name: Str) fails Problem {
  spec is_unused = every user: Text { not (old self).includes(user, name) }

  claim succeeds == ((old self).has(name) and is_unused)
  claim if (old self).has(name) and not is_unused { fails :in_use(_) }
  claim if fails :in_use(users) {
    every user: Text { users.has(user) == @includes(user, name) }
  }

  claim if fails { identical(self, old self) } else { not @has(name) }
  claim @keeps_all_but(old self, name)

  users = @included_by(name)
  proof users_are_includers(self, @directory.ids[name])
  if not users.is_empty() { fail :in_use(users) }
  @remove_file(@directory.ids[name])
}

// Returns the names of the files that include this one directly, sorted.
pub fn Volume.included_by(self, name: Str) -> List<Text> fails Problem {
  claim succeeds == @has(name)
  claim if succeeds {
    every user: Text { result.has(user) == @includes(user, name) }
  }

  file = @find(name)
  proof users_are_includers(self, file)
  @sorted_names(@links.users_of(file))
}

// Returns the names of all the files in which this one appears, however indirectly, sorted.
pub fn Volume.where_used(self, name: Str) -> List<Text> fails Problem {
  claim succeeds == @has(name)
  claim if succeeds {
    every user: Text { result.has(user) == (user != name and @leads_to(user, name)) }
  }

  file = @find(name)
  above = @links.files_above(file)
  prove every user: FileId {
    above.has(user)
      == (@directory.is_named(user) and user != file and @contents.leads_to(user, file))
  } by {
    back.files_above_are_right(@links, @contents, above, user, file)
  }

  @sorted_names(above.keys())
}

// Returns the inclusions in a file's own block map, in order.
pub fn Volume.inclusions(edit self, name: Str) -> List<Inclusion> fails Problem {
  claim succeeds == @is_readable(name) and @keeps_contents(old self)

  file = @open(name)
  map = @maps[file]
  var found = List<Inclusion>()
  for index, extent in map.extents {
    :inclusion(target) = extent else continue
    offset = map.start_of(index)
    found.push(Inclusion { name: @directory.names[target], offset, size: @maps[target].size() })
  }

  found
}

// Returns the size of the expanded file. Like the reads, it edits the volume only to recalculate
// offset tables.
pub fn Volume.size(edit self, name: Str) -> Int fails Problem {
  claim succeeds == @is_readable(name) and @keeps_contents(old self)
  claim if succeeds { result == @document(name).size }
  claim identical(@disk, old @disk)

  @measure(@find(name))
}

// Returns count bytes of the expanded file from an offset, or fewer if the file ends first.
pub fn Volume.read(edit self, name: Str, offset: Offset, count: Offset) -> List<u8> fails Problem {
  claim succeeds == @is_readable(name) and @keeps_contents(old self)
  claim if succeeds { result == range_of(@document(name), offset, count) }

  // Seeking reads nothing: the disk gives up only as many bytes as the caller gets.
  claim if succeeds { @bytes_read() == (old self).bytes_read() + result.size }

  file = @open(name)
  available = @maps[file].available(offset, count)
  var runs = Runs(@maps, file, offset, offset + available), bytes = List<u8>()
  bytes.reserve_exact(available)
  while runs.next(@maps, proof_only(@disk.logs), @contents) is some((owner, run)) {
    decreases runs.remaining(@contents).size
    invariant runs.fit(@maps) and @disk.bytes_read == old @disk.bytes_read + bytes.size
    invariant bytes + runs.remaining(@contents)
      == range_of(@contents.documents[file], offset, count)

    @disk.read(owner, run, edit bytes)
  }

  bytes
}

// Returns the whole expanded file. For one that may not fit in memory, use read_into.
pub fn Volume.read_all(edit self, name: Str) -> List<u8> fails Problem {
  claim succeeds == @is_readable(name) and @keeps_contents(old self)
  claim if succeeds { result == @document(name) }
  claim if succeeds { @bytes_read() == (old self).bytes_read() + result.size }

  @read(name, 0, Int.max_value())
}

// Fills a buffer from an offset, and returns how many bytes it got. That's less than the buffer's
// size only if the file ends first.
pub fn Volume.read_into(edit self, name: Str, offset: Offset, edit buffer: [u8]) -> Size
    fails Problem {
  claim succeeds == @is_readable(name) and @keeps_contents(old self)
  claim if succeeds {
    result <= buffer.size
      and buffer[..result] == range_of(@document(name), offset, buffer.size)
      and buffer[result..] == (old buffer)[result..]
  } else {
    buffer == old buffer
  }

  claim if succeeds { @bytes_read() == (old self).bytes_read() + result }

  file = @open(name)
  available = @maps[file].available(offset, buffer.size)
  var runs = Runs(@maps, file, offset, offset + available), filled = 0
  while runs.next(@maps, proof_only(@disk.logs), @contents) is some((owner, run)) {
    decreases runs.remaining(@contents).size
    invariant runs.fit(@maps) and @disk.bytes_read == old @disk.bytes_read + filled
    invariant 0 <= filled <= buffer.size and buffer[filled..] == (old buffer)[filled..]
    invariant buffer[..filled] + runs.remaining(@contents)
      == range_of(@contents.documents[file], offset, buffer.size)

    spec done = buffer[..filled]
    prove filled + run.size <= buffer.size
    @disk.read_into(owner, run, edit buffer[filled..filled + run.size])
    filled += run.size
    prove buffer[..filled] == done + run.bytes(@disk.bytes(owner))
  }

  filled
}

// Returns an image of the whole volume. It edits the volume only to count the bytes that it reads.
pub fn Volume.save(edit self) -> List<u8> {
  claim @keeps_contents(old self)
  claim images.decode(result) is some(files)
    and @is_saved_in(files)
    and every name: Text { names_in(files).has(name) == @has(name) }

  @image_of(@directory.ids.values())
}

// Returns an image of just these files and all that they include, however indirectly.
pub fn Volume.save_only(edit self, names: [Text]) -> List<u8> fails Problem {
  claim @keeps_contents(old self)
  claim succeeds == every name in names { @has(name) }
  claim if succeeds {
    images.decode(result) is some(files) and @is_saved_in(files) and every name: Text {
      names_in(files).has(name) == any chosen in names { @leads_to(chosen, name) }
    }
  }

  @image_of(@with_included(names.map(name => @find(name))))
}

// Returns a new volume that has an image's files. Any bytes at all are safe to pass.
pub fn Volume.load(image: [u8], capacity: Size) -> Volume fails Problem {
  claim if images.decode(image) is some(files) and have_distinct_names(files) {
    if succeeds {
      result.holds(files) and every name: Text { result.has(name) == names_in(files).has(name) }
    } else {
      (fails :would_loop(shown) and have_loop(files, shown))
        or (fails :full(missing) and missing == own_bytes_in(files) - capacity and missing > 0)
    }
  } else {
    fails :damaged
  }

  claim if succeeds { result.capacity == capacity and result.bytes_read() == 0 }

  files = images.decode(image) else fail :damaged
  directory = directory_of(files) else fail :damaged
  (disk, maps) = store_all(files)
  targets = maps.map(map => targets_of(map.extents))
  proof targets_are_anchors(files, maps, disk.logs, targets)
  links = Links.of(targets) catch found {
    shown = found.files.map(file => directory.names[file])
    proof saved_loop_is_real(files, targets, found.files, shown)
    fail :would_loop(shown)
  }

  if disk.used > capacity { fail :full(disk.used - capacity) }
  proof back.mirrored_sources_are_layered(links, sources_in(files))
  spec contents = Contents.of(sources_in(files), links.heights())
  Volume { capacity, disk, directory, maps, links, contents: proof_only(contents) }
}
