// The words that a volume's claims use, and the laws that relate them.

part of inlay

// A file's own bytes and its inclusions. It's empty if there's no such file.
pub spec fn Volume.source(self, name: Str) -> [Cell] {
  if @directory.ids.get(name) is some(file) { @contents.sources[file] } else { [] }
}

// A file's source, with each inclusion given by name, so that two volumes can be compared.
pub spec fn Volume.named_source(self, name: Str) -> [NamedCell] {
  with_names(@source(name), @directory.names)
}

// Whether both volumes have this file, with the same own bytes, inclusions and document, and it's
// frozen on both or neither.
pub spec fn Volume.has_same_file(self, other: Volume, name: Str) -> Bool {
  @has(name)
    and other.has(name)
    and @is_frozen(name) == other.is_frozen(name)
    and @named_source(name) == other.named_source(name)
    and @document(name) == other.document(name)
}

// Whether each of an image's files is on this volume, just as the image has it.
spec fn Volume.holds(self, files: [SavedFile]) -> Bool {
  every file in files {
    @has(file.name)
      and @is_frozen(file.name) == file.is_frozen
      and @named_source(file.name) == with_names(file.source(), names_in(files))
  }
}

// Whether these files could be an image of some part of this volume.
internal spec fn Volume.is_saved_in(self, files: [SavedFile]) -> Bool {
  @holds(files) and have_distinct_names(files) and own_bytes_in(files) <= @bytes_used()
}

// A file's fully expanded document. It's empty if there's no such file.
pub spec fn Volume.document(self, name: Str) -> [u8] {
  if @directory.ids.get(name) is some(file) { @contents.documents[file] } else { [] }
}

// Whether a file exists, and is a frozen copy.
pub spec fn Volume.is_frozen(self, name: Str) -> Bool {
  @directory.ids.get(name) is some(file) and @directory.frozen[file]
}

// Whether a file exists, and its size fits in an Int.
pub spec fn Volume.is_readable(self, name: Str) -> Bool {
  @has(name) and @document(name).size <= Int.max_value()
}

// Count bytes from an offset, or as many of them as there are.
pub spec fn range_of(document: [u8], offset: Offset, count: Offset) -> [u8] {
  document[min(offset, document.size)..min(offset + count, document.size)]
}

// A source with each inclusion replaced by that file's document.
pub spec fn Volume.expand(self, source: [Cell]) -> [u8] { expand(source, @contents.documents) }

// The source that these parts stand for.
pub spec fn Volume.source_of(self, parts: [Part]) -> [Cell] { cells_of_parts(parts, @directory) }

spec fn cells_of_parts(parts: [Part], directory: Directory) -> [Cell] {
  parts.flat_map(part => cells_of_part(part, directory))
}

spec fn cells_of_part(part: Part, directory: Directory) -> [Cell] {
  match part {
    :bytes(bytes) => byte_cells(bytes)
    :include(name) => if directory.ids.get(name) is some(file) { [:inclusion(file)] } else { [] }
  }
}

pub spec fn Volume.includes(self, user: Str, name: Str) -> Bool {
  @directory.ids.get(name) is some(file) and @source(user).has(:inclusion(file))
}

// Whether one file is another, or includes it, however indirectly.
pub spec fn Volume.leads_to(self, user: Str, name: Str) -> Bool {
  @directory.ids.get(user) is some(from)
    and @directory.ids.get(name) is some(to)
    and @contents.leads_to(from, to)
}

// Whether every file that these parts include exists.
pub spec fn Volume.has_targets(self, parts: [Part]) -> Bool {
  every part in parts {
    if part is :include(target) { @has(target) }
  }
}

pub spec fn Volume.would_loop(self, name: Str, parts: [Part]) -> Bool {
  any part in parts { part is :include(target) and @leads_to(target, name) }
}

// Whether putting these parts in a file would close the loop that's shown.
pub spec fn Volume.is_loop(self, shown: [Text], name: Str, parts: [Part]) -> Bool {
  shown.size >= 2
    and shown[0] == name
    and shown[shown.size - 1] == name
    and (any part in parts { part is :include(target) and target == shown[1] })
    and every i in 2..shown.size { @includes(shown[i - 1], shown[i]) }
}

// Whether the parts fit on the disk once some stored bytes are freed, and in a file that keeps some
// expanded ones.
pub spec fn Volume.has_room(self, parts: [Part], kept: Int, freed: Int) -> Bool {
  @bytes_used() - freed + own_size(@source_of(parts)) <= @capacity
    and kept + @expand(@source_of(parts)).size <= Int.max_value()
}

// Where the cell at this index of a file's source starts in its document.
pub spec fn Volume.offset_of(self, name: Str, index: Int) -> Int {
  require 0 <= index <= @source(name).size

  @expand(@source(name)[..index]).size
}

// Whether an offset is in the middle of a cell, which then has to be an inclusion.
pub spec fn Volume.is_inside_inclusion(self, name: Str, offset: Int) -> Bool {
  any index in 0..@source(name).size {
    @offset_of(name, index) < offset < @offset_of(name, index + 1)
  }
}

// Whether a range is inside a file that isn't frozen, and splits no inclusion.
pub spec fn Volume.is_editable(self, name: Str, offset: Int, count: Int) -> Bool {
  @is_readable(name)
    and not @is_frozen(name)
    and offset + count <= @document(name).size
    and not @is_inside_inclusion(name, offset)
    and not @is_inside_inclusion(name, offset + count)
}

// Whether an edit has a good range and good names, but would close a loop.
pub spec fn Volume.edit_would_loop(
  self,
  name: Str,
  offset: Int,
  count: Int,
  parts: [Part],
) -> Bool {
  @is_editable(name, offset, count) and @has_targets(parts) and @would_loop(name, parts)
}

// An edit that meets this is accepted. It leaves out one that needs the space that it frees.
pub spec fn Volume.can_replace(self, name: Str, offset: Int, count: Int, parts: [Part]) -> Bool {
  @is_editable(name, offset, count)
    and @has_targets(parts)
    and not @would_loop(name, parts)
    and @has_room(parts, kept: @document(name).size - count, freed: 0)
}

// Whether the parts have taken the place of a range, in both a file's document and its source, and
// no other source has changed.
pub spec fn Volume.has_replaced(
  self,
  before: Volume,
  name: Str,
  offset: Int,
  count: Int,
  parts: [Part],
) -> Bool {
  document = before.document(name)
  added = before.source_of(parts)
  0 <= offset <= offset + count <= document.size
    and @document(name) == document[..offset] + before.expand(added) + document[offset + count..]
    and is_spliced(
      before.source(name),
      before.contents.documents,
      offset,
      offset + count,
      added,
      @source(name),
    )
    and identical(@directory, before.directory)
    and @keeps_all_but(before, name)
    and before.has(name)
    and before.has_targets(parts)
    and not before.would_loop(name, parts)
}

// Whether the added cells have taken the place of those that expand to the range start..end.
spec fn is_spliced(
  source: [Cell],
  documents: [[u8]],
  start: Int,
  end: Int,
  added: [Cell],
  spliced: [Cell],
) -> Bool {
  opaque

  any first in 0..=source.size {
    any last in first..=source.size {
      expand(source[..first], documents).size == start
        and expand(source[..last], documents).size == end
        and spliced == source[..first] + added + source[last..]
    }
  }
}

// Whether each inclusion of the old file has become one of the new file, and every other byte and
// inclusion of every file is as it was, and where it was.
pub spec fn Volume.has_superseded(self, before: Volume, old_name: Str, new_name: Str) -> Bool {
  before.directory.ids.get(old_name) is some(from)
    and before.directory.ids.get(new_name) is some(to)
    and every name: Text {
      @source(name) == model.redirected(before.source(name), from, to)
    }
}

// Whether superseding would close the loop that's shown. Its first file includes the old one, and
// the rest of it doesn't go through that one, so it would still be there.
pub spec fn Volume.is_superseding_loop(self, shown: [Text], old_name: Str, new_name: Str) -> Bool {
  shown.first() is some(user)
    and @includes(user, old_name)
    and @is_loop(shown, user, [:include(new_name)])
    and not shown.has(old_name)
}

// Whether a name stands for the same file as before, or still for none, and has the same source.
// It's also frozen just if it was before.
pub spec fn Volume.keeps(self, before: Volume, name: Str) -> Bool {
  @directory.ids.get(name) == before.directory.ids.get(name)
    and @source(name) == before.source(name)
    and @is_frozen(name) == before.is_frozen(name)
}

pub spec fn Volume.keeps_contents(self, before: Volume) -> Bool {
  @contents == before.contents and identical(@directory, before.directory)
}

pub spec fn Volume.keeps_all(self, before: Volume) -> Bool {
  every name: Text { @keeps(before, name) }
}

pub spec fn Volume.keeps_all_but(self, before: Volume, changed: Str) -> Bool {
  every name: Text { name == changed or @keeps(before, name) }
}

// A file always shows what its inclusions hold now, so a correction appears in it at once.
pub proof fn inclusions_are_live(volume: Volume, name: Str) {
  claim volume.document(name) == volume.expand(volume.source(name))
  claim volume.expand(volume.source_of([:include(name)])) == volume.document(name)
}

// A file that includes nothing, such as a frozen copy, shows its own bytes whatever the others
// hold.
pub proof fn plain_files_stand_alone(volume: Volume, name: Str, bytes: [u8]) {
  require volume.source(name) == byte_cells(bytes)
  claim volume.document(name) == bytes
}

// Every call keeps each frozen copy that it doesn't destroy, so a copy always reads the same.
pub proof fn frozen_copies_read_the_same(volume: Volume, before: Volume, name: Str) {
  require before.is_frozen(name) and volume.keeps(before, name)
  claim volume.is_readable(name) and volume.document(name) == before.document(name)

  frozen_copy_is_readable(volume, name)
}

// If no source has changed, no document has.
pub proof fn sources_decide_documents(volume: Volume, before: Volume, name: Str) {
  require volume.keeps_all(before)
  claim volume.document(name) == before.document(name)

  if volume.directory.ids.get(name) is some(file) {
    model.same_below(volume.contents, before.contents, volume.contents.heights[file] + 1)
  }
}

// A change to one source reaches only the documents that include that file.
pub proof fn other_documents_stay(volume: Volume, before: Volume, changed: Str, name: Str) {
  require volume.keeps_all_but(before, changed)
    and volume.has(name)
    and not volume.leads_to(name, changed)
  decreases volume.contents.heights[volume.directory.ids[name]]
  claim volume.document(name) == before.document(name)

  (documents, earlier) = (volume.contents.documents, before.contents.documents)
  file = volume.directory.ids[name]
  prove volume.keeps(before, name)
  prove every cell in volume.source(name) { cell.expand(documents) == cell.expand(earlier) } by {
    if cell is :inclusion(target) {
      back.mirrored_inclusions(volume.links, volume.contents.sources, file)
      prove volume.links.includes(file, target) and volume.links.count(file, target) > 0
      other_documents_stay(volume, before, changed, volume.directory.names[target])
    }
  }

  model.expands_alike(volume.source(name), documents, earlier)
}

// No file includes itself, however indirectly.
pub proof fn no_file_includes_itself(volume: Volume, name: Str, target: Str) {
  require volume.includes(name, target)
  claim not volume.leads_to(target, name)

  (file, inner) = (volume.directory.ids[name], volume.directory.ids[target])
  back.only_higher_ranks_lead_to(volume.links, volume.contents, inner, file)
}
