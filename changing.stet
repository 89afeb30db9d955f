// The private steps that change one file's content. A call takes them in this order:
//
// 1. It makes every check, since nothing here can be refused or undone.
// 2. It calls begin_change, while the file still has its old size.
// 3. It changes the file's map, log and back references.
// 4. It calls PendingChange.finish, once those three agree again.
//
// The volume's claims don't hold in between, so these steps take just the fields that they need.

part of inlay

// What finishing a change has to know from before it.
type PendingChange { file: FileId, old_size: Measurement, before: ProofOnly<Volume> }
  claim @file < @before.maps.size and @old_size == @before.maps[@file].measurement()

fn Volume.begin_change(self, file: FileId) -> PendingChange {
  proved require file < @maps.size

  PendingChange { file, old_size: @maps[file].measurement(), before: proof_only(self) }
}

// Brings the offset tables into line with the changed map, and returns the volume's new contents.
fn PendingChange.finish(
  self,
  edit maps: [BlockMap],
  disk: Disk,
  links: Links,
) -> ProofOnly<Contents> {
  spec source = cells_of((old maps)[@file].extents, disk.bytes(@file))
  spec sources = @before.contents.sources.with_item_at(@file, source)

  proved require offset_tables.differ_only_at(@before.maps, maps, @file)
    and maps[@file].agrees_with(@before.maps, [])
  proved require disk.keeps_others(@before.disk, @file)
    and are_in(maps[@file].extents, disk.bytes(@file))
  proved require links.mirror(sources)

  claim result.sources == sources and result.documents[@file] == @before.expand(source)
  claim all_spell(maps, disk.logs, sources) and tables_agree(maps, [])

  contents: ProofOnly<Contents> = proof_only(rewritten(@before.contents, links, @file, source))
  proof maps_follow_contents(maps, disk.logs, links, contents)
  offset_tables.follow_change(
    edit maps,
    links,
    @file,
    @old_size,
    proof_only(@before.maps),
    contents,
  )
  contents
}

// Puts parts that were admitted in the place of a cut.
fn splice_parts(
  edit map: BlockMap,
  edit disk: Disk,
  edit links: Links,
  directory: Directory,
  file: FileId,
  cut: Cut,
  parts: [Part],
) {
  spec old_bytes = (old disk).bytes(file)
  spec head = (old map).before(cut)
  spec tail = (old map).after(cut)
  spec cells = cells_of_parts(parts, directory)

  proved require 0 <= cut.first <= cut.last <= map.extents.size and not map.is_too_large
  proved require file < disk.logs.size and are_in(head, old_bytes) and are_in(tail, old_bytes)
  proved require may_hold(links, directory, file, parts)
  proved require disk.logs[file].used
    == own_size(cells_of(head, old_bytes))
      + run_bytes(cut.removed)
      + own_size(cells_of(tail, old_bytes))
  proved require every target: FileId {
    inclusions_of(cut.removed, target) <= links.count(file, target) <= Size.max_items()
  }

  claim spell(
    map.extents,
    disk.bytes(file),
    cells_of(head, old_bytes) + cells + cells_of(tail, old_bytes),
  )
  claim not map.is_too_large
    and map.ends.is_prefix_of(old map.ends)
    and every index in 0..map.ends.size { map.extents[index] == (old map.extents)[index] }
  claim disk.keeps_others(old disk, file)
  claim disk.used == old disk.used + own_size(cells) - run_bytes(cut.removed)
  claim links.keeps_others(old links, file)
  claim every target: FileId {
    links.count(file, target)
      == (old links).count(file, target)
        + times_included(cells, target)
        - inclusions_of(cut.removed, target)
  }

  claim every target: FileId {
    times_included(cells, target) == 0 or directory.is_named(target)
  }

  added = store(edit disk, edit links, directory, file, parts)
  proof spelling.splice_is_spelled(head, added, tail, old_bytes, disk.bytes(file))
  map.splice(cut, added, edit disk, file)
  discard(edit disk, edit links, file, cut.removed)

  // Compacting comes last, since it counts the bytes that were just discarded, and moves the runs
  // that the cut refers to.
  proof spelling.counts_agree(map.extents, disk.bytes(file))
  map.compact_if_due(edit disk, file)
}

// Stores the bytes and the back references of parts that were admitted, and returns their extents.
fn store(
  edit disk: Disk,
  edit links: Links,
  directory: Directory,
  file: FileId,
  parts: [Part],
) -> List<Extent> {
  proved require file < disk.logs.size and may_hold(links, directory, file, parts)
  proved require every target: FileId { links.count(file, target) <= Size.max_items() }

  claim disk.extends(old disk, file)
  claim spell(result, disk.bytes(file), cells_of_parts(parts, directory))
  claim disk.used == old disk.used + own_size(cells_of_parts(parts, directory))
  claim links.keeps_others(old links, file)
  claim every target: FileId {
    links.count(file, target)
      == (old links).count(file, target) + times_included(cells_of_parts(parts, directory), target)
  }

  claim every target: FileId {
    times_included(cells_of_parts(parts, directory), target) == 0 or directory.is_named(target)
  }

  var extents = List<Extent>()
  for at, part in parts {
    invariant disk.extends(old disk, file)
    invariant spell(extents, disk.bytes(file), cells_of_parts(parts[..at], directory))
    invariant disk.used == old disk.used + run_bytes(extents)
    invariant every target: FileId {
      inclusions_of(extents, target) == 0
        or (directory.is_named(target) and links.may_include(file, target))
    }

    spec (done, earlier_bytes) = (extents, disk.bytes(file))
    match part {
      :bytes(bytes) => if not bytes.is_empty() { extents.push(:run(disk.store(file, bytes))) }
      :include(target) => extents.push(:inclusion(directory.ids[target]))
    }

    proof spelling.longer_log_keeps(done, earlier_bytes, disk.bytes(file))
    prove cells_of(extents, disk.bytes(file))
      == cells_of(done, disk.bytes(file)) + cells_of_part(part, directory)
  }

  proof spelling.counts_agree(extents, disk.bytes(file))
  links.add(file, targets_of(extents))
  extents
}

// Cuts the run of a file's own bytes where its inclusions go, and leaves out any empty piece.
fn extents_of(own: Run, anchors: [Anchor], log: ProofOnly<Log>) -> List<Extent> {
  spec log_bytes = log.bytes()
  spec bytes = own.bytes(log_bytes)

  proved require own.is_in(log_bytes) and are_inside(anchors, own.size)

  claim spell(result, log_bytes, weave(bytes, anchors))

  var extents = List<Extent>(), done = 0
  for at, anchor in anchors {
    invariant done == (anchors[..at].last()?.offset else 0) and 0 <= done <= own.size
    invariant spell(extents, log_bytes, weave(bytes[..done], anchors[..at]))

    proof images.more_bytes_come_last(bytes[..done], bytes[done..anchor.offset], anchors[..at])
    if done < anchor.offset { extents.push(:run(own.part(done, anchor.offset))) }
    prove spell(extents, log_bytes, weave(bytes[..anchor.offset], anchors[..at]))
    extents.push(:inclusion(anchor.target))
    done = anchor.offset
  }

  proof images.more_bytes_come_last(bytes[..done], bytes[done..], anchors)
  if done < own.size { extents.push(:run(own.part(done, own.size))) }
  extents
}

// Gives up the disk space and the back references of extents that have left a file.
fn discard(edit disk: Disk, edit links: Links, file: FileId, extents: [Extent]) {
  proved require file < disk.logs.size and run_bytes(extents) <= disk.logs[file].used
  proved require every target: FileId {
    inclusions_of(extents, target) <= links.count(file, target)
  }

  claim disk.keeps_others(old disk, file) and disk.bytes(file) == (old disk).bytes(file)
  claim disk.used == old disk.used - run_bytes(extents)
  claim links.keeps_others(old links, file)
  claim every target: FileId {
    links.count(file, target) == (old links).count(file, target) - inclusions_of(extents, target)
  }

  disk.release(file, stored_size(extents))
  links.remove(file, targets_of(extents))
}

// Discards all of a file's extents. This drops its whole log, so it has to come before any store.
fn discard_all(edit disk: Disk, edit links: Links, file: FileId, extents: [Extent]) {
  proved require file < disk.logs.size
  proved require every target: FileId {
    inclusions_of(extents, target) == links.count(file, target)
  }

  claim disk.keeps_others(old disk, file) and disk.logs[file].used == 0
  claim links.keeps_others(old links, file)
    and every target: FileId { links.count(file, target) == 0 }

  disk.drop_log(file)
  links.remove(file, targets_of(extents))
}

// The contents after a change to one file, once its back references are up to date.
spec fn rewritten(contents: Contents, links: Links, file: Int, source: [Cell]) -> Contents {
  opaque

  require contents.sources.size <= 1 << 32
  require 0 <= file < contents.sources.size
    and links.mirror(contents.sources.with_item_at(file, source))
  claim result.sources == contents.sources.with_item_at(file, source)
  claim result.documents[file] == expand(source, contents.documents)

  back.mirrored_sources_are_layered(links, contents.sources.with_item_at(file, source))
  contents.with_source(file, source, links.heights())
}
