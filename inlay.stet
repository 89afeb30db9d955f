// A simulated volume whose files can include other files, live.

pub module

part volume/proofs/volume

import ./volume/block_map {
  BlockMap, Extent, FileId, all_spell, cells_of, have_same_extents, inclusions_of, run_bytes, spell,
  stored_size, tables_agree, targets_of, width_of,
}
import ./volume/contents as model { Contents, byte_cells, expand, own_size, times_included }
import ./volume/directory { Directory }
import ./volume/disk { Disk, OldLog, Run }
import ./volume/expansion { Runs }
import ./volume/links as back { Links }
import ./volume/offset_tables { keeps_current_tables }
import ./volume/problem

pub type Problem = problem.Problem

// One byte or inclusion in a file's source. Only claims use it.
pub type Cell = model.Cell

// A position in an expanded file, or a number of its bytes. It can be far beyond the disk's size.
pub type Offset = Int where it >= 0

// Something to put in a file: bytes of its own, or a live inclusion of the file with this name.
pub type Part = bytes([u8]) | include(Str)

// Where an included file's bytes appear in the file that includes it.
pub data Inclusion { name: Text, offset: Int, size: Int }

pub type Volume {
  // The most bytes that the files can hold between them. An inclusion takes none of it.
  pub readonly capacity: Size,

  disk: Disk = Disk(),
  directory: Directory = Directory(),

  maps: List<BlockMap> = [],

  links: Links = Links(),

  // How many files and extents there were after the disk was last compacted.
  entries_compacted: Int = 0,

  contents: ProofOnly<Contents> = proof_only(Contents.empty()),
}
  claim @directory.names.size == @maps.size
  // The block maps and the disk hold each file's source.
  claim all_spell(@maps, @disk.log, @contents.sources)
  claim every file, source in @contents.sources { @directory.is_named(file) or source == [] }
  // The back references match the inclusions, and every file that's included exists.
  claim @links.mirror(@contents.sources)
  claim every user: FileId {
    every file: FileId { @links.count(user, file) == 0 or @directory.is_named(file) }
  }
  // No offset table counts on a file that's stale, or on a size that has changed.
  claim tables_agree(@maps, [])
  // The space in use is just the files' own bytes, and they fit in the capacity.
  claim @disk.used == @contents.own_size() and @disk.used <= @capacity
  // A call that's refused changes no file.
  claim every pub method {
    if fails { @keeps_all(old self) }
  }

// A file's own bytes and its inclusions. It's empty if there's no such file.
pub spec fn Volume.source(self, name: Str) -> [Cell] {
  if @directory.ids.get(name) is some(file) { @contents.sources[file] } else { [] }
}

// A file's fully expanded document. It's empty if there's no such file.
pub spec fn Volume.document(self, name: Str) -> [u8] {
  if @directory.ids.get(name) is some(file) { @contents.documents[file] } else { [] }
}

// Whether a file exists, and its size fits in an Int.
pub spec fn Volume.is_readable(self, name: Str) -> Bool {
  @has(name) and @document(name).size <= Int.max_value()
}

// Count bytes from an offset, or as many of them as there are.
pub spec fn range_of(document: [u8], offset: Offset, count: Offset) -> [u8] {
  document[min(offset, document.size)..min(offset + count, document.size)]
}

// A source with each inclusion replaced by that file's document.
pub spec fn Volume.expand(self, source: [Cell]) -> [u8] { expand(source, @contents.documents) }

spec fn rewritten(contents: Contents, links: Links, file: Int, source: [Cell]) -> Contents {
  opaque

  require contents.sources.size <= 1 << 32
  require 0 <= file < contents.sources.size
    and links.mirror(contents.sources.with_item_at(file, source))
  claim result.sources == contents.sources.with_item_at(file, source)
  claim result.documents[file] == expand(source, contents.documents)

  back.mirrored_sources_are_layered(links, contents.sources.with_item_at(file, source))
  contents.with_source(file, source, links.heights())
}

// The source that these parts stand for.
pub spec fn Volume.source_of(self, parts: [Part]) -> [Cell] { cells_of_parts(parts, @directory) }

spec fn cells_of_parts(parts: [Part], directory: Directory) -> [Cell] {
  parts.flat_map(part => cells_of_part(part, directory))
}

spec fn cells_of_part(part: Part, directory: Directory) -> [Cell] {
  match part {
    :bytes(bytes) => byte_cells(bytes)
    :include(name) => if directory.ids.get(name) is some(file) { [:inclusion(file)] } else { [] }
  }
}

pub spec fn Volume.includes(self, user: Str, name: Str) -> Bool {
  @directory.ids.get(name) is some(file) and @source(user).has(:inclusion(file))
}

// Whether one file is another, or includes it, however indirectly.
pub spec fn Volume.leads_to(self, user: Str, name: Str) -> Bool {
  @directory.ids.get(user) is some(from)
    and @directory.ids.get(name) is some(to)
    and @contents.leads_to(from, to)
}

// Whether every file that these parts include exists.
pub spec fn Volume.has_targets(self, parts: [Part]) -> Bool {
  every part in parts {
    if part is :include(target) { @has(target) }
  }
}

pub spec fn Volume.would_loop(self, name: Str, parts: [Part]) -> Bool {
  any part in parts { part is :include(target) and @leads_to(target, name) }
}

// Whether putting these parts in a file would close the loop that's shown.
pub spec fn Volume.is_loop(self, shown: [Text], name: Str, parts: [Part]) -> Bool {
  shown.size >= 2
    and shown[0] == name
    and shown[shown.size - 1] == name
    and (any part in parts { part is :include(target) and target == shown[1] })
    and every i in 2..shown.size { @includes(shown[i - 1], shown[i]) }
}

// Whether the parts fit on the disk once some stored bytes are freed, and in a file that keeps some
// expanded ones.
pub spec fn Volume.has_room(self, parts: [Part], kept: Int, freed: Int) -> Bool {
  @bytes_used() - freed + own_size(@source_of(parts)) <= @capacity
    and kept + @expand(@source_of(parts)).size <= Int.max_value()
}

// Whether a name stands for the same file as before, or still for none, and has the same source.
pub spec fn Volume.keeps(self, before: Volume, name: Str) -> Bool {
  @directory.ids.get(name) == before.directory.ids.get(name)
    and @source(name) == before.source(name)
}

pub spec fn Volume.keeps_contents(self, before: Volume) -> Bool {
  @contents == before.contents and identical(@directory, before.directory)
}

pub spec fn Volume.keeps_all(self, before: Volume) -> Bool {
  every name: Text { @keeps(before, name) }
}

pub spec fn Volume.keeps_all_but(self, before: Volume, changed: Str) -> Bool {
  every name: Text { name == changed or @keeps(before, name) }
}

// Memory is taken as it's needed, so a generous capacity costs nothing.
pub fn Volume.new(capacity: Size) -> Volume { Volume { capacity } }

pub fn Volume.has(self, name: Str) -> Bool { @directory.ids.has(name) }

// Returns every file's name, sorted.
pub fn Volume.list(self) -> List<Text> { @directory.ids.keys().sorted() }

// How much of the capacity is taken.
pub fn Volume.bytes_used(self) -> Size { @disk.used }

// How much content has been read from the disk so far.
pub fn Volume.bytes_read(self) -> Int { @disk.bytes_read }

pub fn Volume.create(edit self, name: Str, parts: [Part] = []) fails Problem {
  spec was = old self

  claim succeeds
    == (not was.has(name) and was.has_targets(parts) and was.has_room(parts, kept: 0, freed: 0))
  claim if fails :would_loop(shown) { shown == [name, name] and was.is_loop(shown, name, parts) }
  claim @keeps_all_but(old self, name)
  claim if succeeds { @has(name) and @source(name) == @source_of(parts) }

  if @has(name) { fail :already_exists(name) }

  // The file is added first, so that including itself is reported as the loop that it is.
  file = @add_file(name)
  proof new_file_admits(was, self, name, parts)
  @write(name, parts) catch refusal {
    @remove_file(file)
    fail refusal
  }
}

// Replaces all of a file's content. The files that include it go on doing so.
pub fn Volume.write(edit self, name: Str, parts: [Part]) fails Problem {
  spec was = old self
  spec are_found = was.has(name) and was.has_targets(parts)

  claim succeeds
    == (are_found
      and not was.would_loop(name, parts)
      and was.has_room(parts, kept: 0, freed: own_size(was.source(name))))
  claim if are_found and was.would_loop(name, parts) { fails :would_loop(_) }
  claim if fails :would_loop(shown) { was.is_loop(shown, name, parts) }
  claim @keeps_all_but(old self, name) and identical(@directory, old @directory)
  claim if succeeds {
    @source(name) == @source_of(parts)
  } else {
    @contents == old @contents and identical(@links.users, old @links.users)
  }

  file = @find(name)
  proof block_map.counts_agree(@maps[file].extents, @disk.log)
  size = @admit(file, parts, kept: 0, freed: stored_size(@maps[file].extents))
  is_resized = @maps[file].is_stale() or @maps[file].size() != size
  spec before = self
  extents = store(edit @disk, edit @links, @directory, file, parts)
  proof block_map.longer_log_keeps_all(before.maps, before.disk.log, @disk.log, @contents.sources)
  discard(edit @disk, edit @links, file, replace(edit @maps[file], BlockMap(extents)).extents)
  @contents = proof_only(rewritten(@contents, @links, file, before.source_of(parts)))
  proof maps_follow_contents(@maps, @disk.log, @links, @contents)
  offset_tables.finish_change(
    edit @maps,
    @links,
    file,
    is_resized,
    proof_only(before.maps),
    @contents,
  )
  @compact_if_due()
}

// Replaces count bytes from an offset, both as a reader would count them. The range can cover a
// whole inclusion, which takes it out of this file, but not part of one.
pub fn Volume.replace(edit self, name: Str, offset: Offset, count: Offset, parts: [Part])
    fails Problem {
  claim if succeeds { not (old self).would_loop(name, parts) }
  claim if fails :would_loop(shown) { (old self).is_loop(shown, name, parts) }
  claim @keeps_all_but(old self, name) and identical(@directory, old @directory)

  claim if succeeds {
    was = (old self).document(name)
    offset + count <= was.size
      and @document(name)
        == was[..offset] + (old self).expand(@source_of(parts)) + was[offset + count..]
  }

  file = @find(name)
  old_size = @measure(file)
  if offset > old_size - count { fail :past_end(old_size) }
  cut = @maps[file].plan_cut(offset, offset + count, proof_only(@disk)) catch split {
    fail :inside_inclusion(@directory.names[split.target])
  }

  new_size = @admit(file, parts, kept: old_size - count, freed: stored_size(cut.removed))
  spec before = self
  spec head = @maps[file].before(cut)
  spec tail = @maps[file].after(cut)
  spec source = cells_of(head, @disk.log) + @source_of(parts) + cells_of(tail, @disk.log)
  proof {
    block_map.three_spellings_join(head, cut.removed, tail, @disk.log)
    block_map.counts_agree(cut.removed, @disk.log)
    cut_splits_document(self, file, cut, offset, offset + count)
    model.three_expansions_join(
      cells_of(head, @disk.log),
      @source_of(parts),
      cells_of(tail, @disk.log),
      @contents.documents,
    )
    model.three_counts_join(
      cells_of(head, @disk.log),
      cells_of(cut.removed, @disk.log),
      cells_of(tail, @disk.log),
    )
    model.three_counts_join(cells_of(head, @disk.log), @source_of(parts), cells_of(tail, @disk.log))
  }

  added = store(edit @disk, edit @links, @directory, file, parts)
  prove spell(head + added + tail, @disk.log, source) by {
    block_map.longer_log_keeps(head, before.disk.log, @disk.log)
    block_map.longer_log_keeps(tail, before.disk.log, @disk.log)
    block_map.three_spellings_join(head, added, tail, @disk.log)
  }

  @maps[file].splice(cut, added, edit @disk)
  proof block_map.longer_log_keeps_all(before.maps, before.disk.log, @disk.log, @contents.sources)
  discard(edit @disk, edit @links, file, cut.removed)
  @contents =
    proof_only(rewritten(@contents, @links, file, cells_of(@maps[file].extents, @disk.log)))
  prove spell(@maps[file].extents, @disk.log, source)
  prove all_spell(@maps, @disk.log, @contents.sources)
  proof maps_follow_contents(@maps, @disk.log, @links, @contents)
  prove @contents.documents[file].size == new_size
  is_resized = new_size != old_size
  offset_tables.finish_change(
    edit @maps,
    @links,
    file,
    is_resized,
    proof_only(before.maps),
    @contents,
  )
  @compact_if_due()
}

pub fn Volume.insert(edit self, name: Str, offset: Offset, parts: [Part]) fails Problem {
  @replace(name, offset, 0, parts)
}

pub fn Volume.append(edit self, name: Str, parts: [Part]) fails Problem {
  @insert(name, @size(name), parts)
}

pub fn Volume.erase(edit self, name: Str, offset: Offset, count: Offset) fails Problem {
  @replace(name, offset, count, [])
}

// Takes every direct inclusion of target out of a file, and returns how many there were. Unlike
// erase, it can single out an empty file, and it works on a file that's too large to read.
pub fn Volume.exclude(edit self, name: Str, target: Str) -> ignorable Size fails Problem {
  claim @keeps_all_but(old self, name) and identical(@directory, old @directory)
  claim if succeeds {
    @directory.ids.get(target) is some(gone)
      and @source(name) == (old self).source(name).filter(cell => cell != :inclusion(gone))
  }

  file = @find(name)
  excluded = @find(target)
  proof block_map.excluding_keeps_the_rest(@maps[file].extents, excluded, @disk.log)
  proof block_map.counts_agree(@maps[file].extents, @disk.log)
  removed = @maps[file].exclude(excluded)
  proof block_map.counts_agree(@maps[file].extents, @disk.log)
  discard(edit @disk, edit @links, file, removed)
  @contents =
    proof_only(rewritten(@contents, @links, file, cells_of(@maps[file].extents, @disk.log)))
  proof maps_follow_contents(@maps, @disk.log, @links, @contents)
  proof offset_tables.one_map_changes(old @maps, @maps, file)
  if not removed.is_empty() { offset_tables.mark_users_stale(edit @maps, @links, file) }
  removed.size
}

// Creates a file that holds what another expands to now. The copy includes nothing, so no change to
// another file reaches it, and it keeps no file from being destroyed.
pub fn Volume.freeze(edit self, name: Str, copy_name: Str) fails Problem {
  spec document = (old self).document(name)

  claim succeeds
    == ((old self).has(name)
      and not (old self).has(copy_name)
      and old @disk.used + document.size <= @capacity)
  claim if succeeds {
    @has(copy_name) and @source(copy_name) == byte_cells(document)
  }

  claim @keeps_all_but(old self, copy_name)

  original = @find(name)
  if @has(copy_name) { fail :already_exists(copy_name) }
  size = @measure(original)
  @check_space(size)

  file = @add_file(copy_name)
  spec before = self
  content = store_expanded(edit @disk, @maps, original, @contents)
  prove content.bytes(@disk.log) == (old self).document(name)
  proof block_map.longer_log_keeps_all(before.maps, before.disk.log, @disk.log, @contents.sources)
  if content.size > 0 { @maps[file] = BlockMap([:run(content)]) }
  proof if content.size > 0 { unused_file_may_change(before, @maps, file) }
  proof block_map.counts_agree(@maps[file].extents, @disk.log)
  @contents =
    proof_only(rewritten(@contents, @links, file, cells_of(@maps[file].extents, @disk.log)))
}

// Copies all of a measured file's bytes to one new run.
fn store_expanded(
  edit disk: Disk,
  maps: [BlockMap],
  file: FileId,
  contents: ProofOnly<Contents>,
) -> Run {
  proved require all_spell(maps, disk.log, contents.sources) and tables_agree(maps, [])
  proved require file < maps.size and maps[file].known_size() == contents.documents[file].size

  claim disk.log == old disk.log + contents.documents[file]
  claim result.address == old disk.log.size and result.size == contents.documents[file].size
  claim disk.used == old disk.used + result.size

  var runs = Runs(maps, file, 0, maps[file].size()), content = disk.store([])
  while runs.next(maps, proof_only(old disk), contents) is some(run) {
    invariant runs.fit(maps) and (old disk.log).is_prefix_of(disk.log)
    invariant disk.log + runs.remaining(contents) == old disk.log + contents.documents[file]
    invariant content.address == old disk.log.size
      and content.address + content.size == disk.log.size
    invariant disk.used == old disk.used + content.size

    prove run.bytes(disk.log) == run.bytes(old disk.log)
    disk.extend_run(edit content, run)
  }

  content
}

// Destroys a file, unless another still includes it.
pub fn Volume.destroy(edit self, name: Str) fails Problem {
  spec is_unused = (old @directory.ids).get(name) is some(file)
    and every user: Text { not (old self).source(user).has(:inclusion(file)) }

  claim succeeds == is_unused
  claim if fails { identical(self, old self) } else { not @has(name) }
  claim @keeps_all_but(old self, name)

  users = @included_by(name)
  proof users_are_includers(self, @directory.ids[name])
  if not users.is_empty() { fail :in_use(users) }
  @remove_file(@directory.ids[name])
  @compact_if_due()
}

// Returns the names of the files that include this one directly, sorted.
pub fn Volume.included_by(self, name: Str) -> List<Text> fails Problem {
  @names_of(@links.users_of(@find(name))).sorted()
}

// Returns the names of all the files in which this one appears, however indirectly, sorted.
pub fn Volume.where_used(self, name: Str) -> List<Text> fails Problem {
  @names_of(@links.routes_to(@find(name)).keys()).sorted()
}

// Returns the inclusions in a file's own block map, in order.
pub fn Volume.inclusions(edit self, name: Str) -> List<Inclusion> fails Problem {
  file = @open(name)
  map = @maps[file]
  var found = List<Inclusion>()
  for index, extent in map.extents {
    :inclusion(target) = extent else continue
    offset = map.start_of(index)
    found.push(Inclusion { name: @directory.names[target], offset, size: @maps[target].size() })
  }

  found
}

// Returns the size of the expanded file. Like the reads, it edits the volume only to recalculate
// offset tables.
pub fn Volume.size(edit self, name: Str) -> Int fails Problem {
  claim succeeds == @is_readable(name) and @keeps_contents(old self)
  claim if succeeds { result == @document(name).size }
  claim identical(@disk, old @disk)

  @measure(@find(name))
}

// Returns count bytes of the expanded file from an offset, or fewer if the file ends first.
pub fn Volume.read(edit self, name: Str, offset: Offset, count: Offset) -> List<u8> fails Problem {
  claim succeeds == @is_readable(name) and @keeps_contents(old self)
  claim if succeeds { result == range_of(@document(name), offset, count) }

  // Seeking reads nothing: the disk gives up only as many bytes as the caller gets.
  claim if succeeds { @bytes_read() == (old self).bytes_read() + result.size }

  file = @open(name)
  available = @maps[file].available(offset, count)
  var runs = Runs(@maps, file, offset, offset + available), bytes = List<u8>()
  bytes.reserve_exact(available)
  while runs.next(@maps, proof_only(old @disk), @contents) is some(run) {
    invariant runs.fit(@maps) and @disk.bytes_read == old @disk.bytes_read + bytes.size
    invariant bytes + runs.remaining(@contents)
      == range_of(@contents.documents[file], offset, count)

    @disk.read(run, piece => bytes.extend(piece))
  }

  bytes
}

// Returns the whole expanded file. For one that may not fit in memory, use read_into.
pub fn Volume.read_all(edit self, name: Str) -> List<u8> fails Problem {
  claim succeeds == @is_readable(name) and @keeps_contents(old self)
  claim if succeeds { result == @document(name) }

  @read(name, 0, Int.max_value())
}

// Fills a buffer from an offset, and returns how many bytes it got. That's less than the buffer's
// size only if the file ends first.
pub fn Volume.read_into(edit self, name: Str, offset: Offset, edit buffer: [u8]) -> Size
    fails Problem {
  claim succeeds == @is_readable(name) and @keeps_contents(old self)
  claim if succeeds {
    result <= buffer.size
      and buffer[..result] == range_of(@document(name), offset, buffer.size)
      and buffer[result..] == (old buffer)[result..]
  } else {
    buffer == old buffer
  }

  claim if succeeds { @bytes_read() == (old self).bytes_read() + result }

  file = @open(name)
  available = @maps[file].available(offset, buffer.size)
  var runs = Runs(@maps, file, offset, offset + available), filled = 0
  while runs.next(@maps, proof_only(old @disk), @contents) is some(run) {
    invariant runs.fit(@maps) and @disk.bytes_read == old @disk.bytes_read + filled
    invariant 0 <= filled <= buffer.size and buffer[filled..] == (old buffer)[filled..]
    invariant buffer[..filled] + runs.remaining(@contents)
      == range_of(@contents.documents[file], offset, buffer.size)

    spec done = buffer[..filled]
    @disk.read(run, piece => buffer[filled..filled + piece.size].copy_from(piece))
    filled += run.size
    prove buffer[..filled] == done + run.bytes(@disk.log)
  }

  filled
}

fn Volume.find(self, name: Str) -> FileId fails Problem {
  @directory.ids.get(name) else fail :not_found(name)
}

fn Volume.names_of(self, files: [FileId]) -> List<Text> {
  files.map(file => @directory.names[file])
}

// Finds a file, and brings its offset table up to date.
fn Volume.open(edit self, name: Str) -> FileId fails Problem {
  file = @find(name)
  _ = @measure(file)
  file
}

fn Volume.measure(edit self, file: FileId) -> Int fails Problem {
  proved require file < @maps.size

  claim @contents == old @contents
    and identical(@directory, old @directory)
    and identical(@disk, old @disk)
    and have_same_extents(@maps, old @maps)
  claim identical(@links, old @links) and keeps_current_tables(old @maps, @maps)
  claim fails == (@contents.documents[file].size > Int.max_value())
  claim if succeeds {
    @maps[file].known_size() == result and result == @contents.documents[file].size
  }

  proof block_map.shapes_agree(@maps, @disk.log, @contents)
  offset_tables.measure(edit @maps, file, @contents) else fail :too_large(@directory.names[file])
}

// Makes every check on a change before any of it is done, and returns the file's new size. The
// change adds the parts, keeps this many expanded bytes, and frees this many stored ones.
fn Volume.admit(edit self, file: FileId, parts: [Part], kept: Int, freed: Size) -> Int
    fails Problem {
  spec was = old self
  spec name = was.directory.names[file]

  proved require @directory.is_named(file) and kept >= 0

  claim succeeds
    == (was.has_targets(parts)
      and not was.would_loop(name, parts)
      and was.has_room(parts, kept, freed))
  claim if was.has_targets(parts) and was.would_loop(name, parts) { fails :would_loop(_) }
  claim if fails :would_loop(shown) { was.is_loop(shown, name, parts) }
  claim if succeeds {
    every part in parts {
      if part is :include(target) {
        @directory.ids.get(target) is some(below) and @links.ranks[below] < @links.ranks[file]
      }
    }
  }

  claim @contents == old @contents
    and identical(@directory, old @directory)
    and identical(@disk, old @disk)
  claim have_same_extents(@maps, old @maps) and keeps_current_tables(old @maps, @maps)
  claim identical(@links.users, old @links.users)

  claim if succeeds { result == kept + @expand(@source_of(parts)).size }

  (targets, stored) = @resolve(parts)
  @links.rank_above(file, targets) catch found {
    shown = @names_of(found.files)
    proof loop_is_real(was, found.files, shown, parts)
    fail :would_loop(shown)
  }

  prove every target in targets { not @contents.leads_to(target, file) } by {
    back.only_higher_ranks_lead_to(@links, @contents, target, file)
  }

  @check_space(stored - freed)

  var size = i128(kept) + stored
  for at, target in targets {
    invariant @contents == old @contents
      and identical(@directory, old @directory)
      and identical(@disk, old @disk)
    invariant have_same_extents(@maps, old @maps) and keeps_current_tables(old @maps, @maps)
    invariant size == kept + stored + @contents.total_size(targets[..at])

    prove @contents.total_size(targets[..at + 1]) <= @contents.total_size(targets)
    size += @measure(target)
  }

  Int.of(size) else fail :too_large(@directory.names[file])
}

// Returns the files that these parts include, and how many bytes of their own they have.
fn Volume.resolve(self, parts: [Part]) -> (List<FileId>, Int) fails Problem {
  claim if @has_targets(parts) { succeeds } else { fails :not_found(_) }
  claim if succeeds { @are_targets(result.0, parts) }
  claim if succeeds {
    (targets, stored) = result
    stored == own_size(@source_of(parts))
      and stored + @contents.total_size(targets) == @expand(@source_of(parts)).size
      and every target in targets { target < @maps.size }
  }

  var targets = List<FileId>(), stored = 0
  for at, part in parts {
    invariant @has_targets(parts[..at]) and @are_targets(targets, parts[..at])
    invariant stored == own_size(@source_of(parts[..at]))
    invariant stored + @contents.total_size(targets) == @expand(@source_of(parts[..at])).size
    invariant every target in targets { target < @maps.size }

    proof {
      model.counts_join(@source_of(parts[..at]), cells_of_part(part, @directory))
      model.expansions_join(
        @source_of(parts[..at]),
        cells_of_part(part, @directory),
        @contents.documents,
      )
      if part is :bytes(bytes) { model.bytes_expand_to_themselves(bytes, @contents.documents) }
    }

    match part {
      :bytes(bytes) => stored += bytes.size
      :include(name) => targets.push(@find(name))
    }
  }

  (targets, stored)
}

spec fn Volume.are_targets(self, files: [FileId], parts: [Part]) -> Bool {
  (every part in parts {
    if part is :include(name) { @directory.ids.get(name) is some(file) and files.has(file) }
  })
    and every file in files {
      any part in parts { part is :include(name) and @directory.ids.get(name) == file }
    }
}

fn Volume.check_space(self, growth: Int) fails Problem {
  free = @capacity - @disk.used
  if growth > free { fail :full(growth - free) }
}

// Stores the bytes and the back references of parts that were admitted, and returns their extents.
fn store(
  edit disk: Disk,
  edit links: Links,
  directory: Directory,
  file: FileId,
  parts: [Part],
) -> List<Extent> {
  claim (old disk.log).is_prefix_of(disk.log)
  claim spell(result, disk.log, cells_of_parts(parts, directory))
  claim disk.used == old disk.used + own_size(cells_of_parts(parts, directory))
  claim links.keeps_others(old links, file)
  claim every target: FileId {
    links.count(file, target)
      == (old links).count(file, target) + times_included(cells_of_parts(parts, directory), target)
  }

  claim every target: FileId {
    times_included(cells_of_parts(parts, directory), target) == 0 or directory.is_named(target)
  }

  var extents = List<Extent>()
  for at, part in parts {
    invariant (old disk.log).is_prefix_of(disk.log)
    invariant spell(extents, disk.log, cells_of_parts(parts[..at], directory))
    invariant disk.used == old disk.used + run_bytes(extents)
    invariant every target: FileId {
      inclusions_of(extents, target) == 0 or directory.is_named(target)
    }

    spec (done, log) = (extents, disk.log)
    match part {
      :bytes(bytes) => if not bytes.is_empty() { extents.push(:run(disk.store(bytes))) }
      :include(target) => extents.push(:inclusion(directory.ids[target]))
    }

    proof block_map.longer_log_keeps(done, log, disk.log)
    prove cells_of(extents, disk.log) == cells_of(done, disk.log) + cells_of_part(part, directory)
  }

  proof block_map.counts_agree(extents, disk.log)
  links.add(file, targets_of(extents))
  extents
}

// Gives up the disk space and the back references of extents that have left a file.
fn discard(edit disk: Disk, edit links: Links, file: FileId, extents: [Extent]) {
  proved require every target: FileId {
    inclusions_of(extents, target) <= links.count(file, target)
  }

  claim disk.log == old disk.log and disk.used == old disk.used - run_bytes(extents)
  claim links.keeps_others(old links, file)
  claim every target: FileId {
    links.count(file, target) == (old links).count(file, target) - inclusions_of(extents, target)
  }

  disk.release(stored_size(extents))
  links.remove(file, targets_of(extents))
}

// Drops the disk's garbage, and lays each file's runs out in order. Waiting until the garbage
// outweighs that work keeps its cost constant for each byte written.
fn Volume.compact_if_due(edit self) {
  claim identical(@directory, old @directory) and @contents == old @contents

  if @disk.garbage() <= @disk.used + @entries_compacted { return }

  old_log = @disk.start_new_log()
  move_all_runs(edit @maps, old_log, edit @disk, @contents)
  @entries_compacted = @maps.sum(map => 1 + map.extents.size)
}

fn move_all_runs(
  edit maps: [BlockMap],
  old_log: OldLog,
  edit disk: Disk,
  contents: ProofOnly<Contents>,
) {
  proved require all_spell(maps, old_log.bytes, contents.sources) and tables_agree(maps, [])

  claim tables_agree(maps, [])
  claim all_spell(maps, disk.log, contents.sources)
  claim disk.used == old disk.used + contents.own_size()

  for file in 0..maps.size {
    invariant all_spell(maps[..file], disk.log, contents.sources[..file])
    invariant disk.used == old disk.used + contents.sources[..file].sum(source => own_size(source))
    invariant every other, map in maps {
      map.agrees_with(old maps, []) and map.known_size() == (old maps)[other].known_size()
    }

    invariant every later in file..maps.size { identical(maps[later], (old maps)[later]) }

    spec (done, log) = (maps[..file], disk.log)
    proof block_map.counts_agree(maps[file].extents, old_log.bytes)
    maps[file].move_runs(old_log, edit disk, proof_only(old maps))
    proof block_map.longer_log_keeps_all(done, log, disk.log, contents.sources[..file])
  }
}

// Adds an empty file.
fn Volume.add_file(edit self, name: Str) -> FileId {
  proved require not @has(name)

  claim @keeps_all_but(old self, name)
  claim @directory.ids.get(name) == result and @source(name) == []
  claim identical(@disk, old @disk) and (old @contents.documents).is_prefix_of(@contents.documents)
  claim (old @maps).is_prefix_of(@maps)
  claim every user: FileId { @links.count(user, result) == 0 }

  file = @directory.add(name)
  if file == @maps.size {
    @maps.push(BlockMap())
    @links.add_file()
    @contents = proof_only(@contents.with_empty_file())
  }

  file
}

// Removes a file that nothing includes.
fn Volume.remove_file(edit self, file: FileId) {
  proved require @directory.is_named(file) and every user: FileId { @links.count(user, file) == 0 }

  claim @keeps_all_but(old self, (old @directory.names)[file])
    and not @has((old @directory.names)[file])

  proof block_map.counts_agree(@maps[file].extents, @disk.log)
  discard(edit @disk, edit @links, file, replace(edit @maps[file], BlockMap()).extents)
  proof unused_file_may_change(old self, @maps, file)
  @contents = proof_only(rewritten(@contents, @links, file, []))
  @directory.remove(file)
}

// A file always shows what its inclusions hold now, so a correction appears in it at once.
pub proof fn inclusions_are_live(volume: Volume, name: Str) {
  claim volume.document(name) == volume.expand(volume.source(name))
  claim volume.expand(volume.source_of([:include(name)])) == volume.document(name)
}

// A file that includes nothing, as a frozen copy doesn't, changes only if its own source does.
pub proof fn plain_files_stand_alone(volume: Volume, name: Str, bytes: [u8]) {
  require volume.source(name) == volume.source_of([:bytes(bytes)])
  claim volume.document(name) == bytes

  model.bytes_expand_to_themselves(bytes, volume.contents.documents)
}

// If no source has changed, no document has.
pub proof fn sources_decide_documents(volume: Volume, before: Volume, name: Str) {
  require volume.keeps_all(before)
  claim volume.document(name) == before.document(name)

  prove every file, source in volume.contents.sources {
    source == (before.contents.sources.get(file) else [])
  } by {
    prove volume.keeps(before, volume.directory.names[file])
    if before.directory.is_named(file) { prove volume.keeps(before, before.directory.names[file]) }
  }

  prove volume.keeps(before, name)

  if volume.directory.ids.get(name) is some(file) {
    model.same_below(volume.contents, before.contents, volume.contents.heights[file] + 1)
  }
}
