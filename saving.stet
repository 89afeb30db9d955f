// The private steps that turn a volume's files into those of an image.

part of inlay

// Returns these files and all that they include, each once.
fn Volume.with_included(self, files: [FileId]) -> List<FileId> {
  proved require every file in files { @directory.is_named(file) }

  claim @is_complete(result)
  claim every file: FileId {
    result.has(file) == any top in files { @contents.leads_to(top, file) }
  }

  var found = Set.of(files), searched = 0
  while searched < found.size {
    decreases (1 << 32) - searched
    invariant 0 <= searched <= found.size and every file in files { found.has(file) }
    invariant every file in found { @is_under(files, file) }
    invariant every i in 0..searched {
      every target: FileId {
        if @links.includes(found.key_at(i), target) { found.has(target) }
      }
    }

    spec before = found
    user = found.key_at(searched)
    map = @maps[user]
    proof maps_follow_contents(@maps, @disk.logs, @links, @contents)
    for at, extent in map.extents {
      invariant before.size <= found.size
      invariant every i in 0..before.size { found.key_at(i) == before.key_at(i) }
      invariant every file in before { found.has(file) }
      invariant every file in found { @is_under(files, file) }
      invariant every done in map.extents[..at] {
        if done is :inclusion(target) { found.has(target) }
      }

      if extent is :inclusion(target) {
        proof targets_are_under(self, files, user, target)
        found.add(target)
      }
    }

    searched += 1
  }

  all = found.keys()
  prove @is_complete(all)
  prove every top in files { all.has(top) }
  prove every top in files {
    every file: FileId {
      if @contents.leads_to(top, file) { all.has(file) }
    }
  } by {
    complete_list_has_all(self, all, top, file)
  }

  all
}

// Whether a file is one of these, or is included by one, however indirectly.
spec fn Volume.is_under(self, tops: [FileId], file: FileId) -> Bool {
  @directory.is_named(file)
    and any top in tops { top < @maps.size and @contents.leads_to(top, file) }
}

// Whether these files exist, are listed once each, and include no others.
spec fn Volume.is_complete(self, files: [FileId]) -> Bool {
  (every at, file in files {
    @directory.is_named(file) and every earlier in 0..at { files[earlier] != file }
  })
    and every user in files {
      every target: FileId {
        if @links.includes(user, target) { files.has(target) }
      }
    }
}

// The files go in order of name, since their FileIds depend on the volume's past.
fn Volume.image_of(edit self, take files: List<FileId>) -> List<u8> {
  proved require @is_complete(files)

  claim @keeps_contents(old self)
  claim images.decode(result) is some(saved) and @is_saved_in(saved) and every name: Text {
    names_in(saved).has(name) == (@directory.ids.get(name) is some(file) and (old files).has(file))
  }

  files.sort_by(file => @directory.names[file][..])
  images.encode(@read_files(files))
}

fn Volume.read_files(edit self, files: [FileId]) -> List<SavedFile> {
  spec was = old self

  proved require @is_complete(files)

  claim @keeps_contents(was) and @disk.used == was.disk.used
  claim are_sound(result) and was.is_saved_in(result)
  claim names_in(result) == files.map(file => was.directory.names[file])

  proof pigeonhole_in_range(files, file => file, 0, @maps.size)
  positions = positions_in(files)
  proof maps_follow_contents(@maps, @disk.logs, @links, @contents)
  var saved = List<SavedFile>()
  for at, file in files {
    invariant identical(@disk.logs, was.disk.logs) and @disk.used == was.disk.used
    invariant saved.size == at and every i in 0..at { was.is_saved_as(files[i], saved[i], files) }

    (bytes, anchors) =
      read_source(edit @disk, file, @maps[file].extents, positions, proof_only(files))
    saved.push(SavedFile {
      name: @directory.names[file],
      is_frozen: @directory.frozen[file],
      bytes,
      anchors,
    })
  }

  proof saved_files_are_held(was, files, saved)
  saved
}

// Whether a file is saved as this, in an image that has the listed files.
spec fn Volume.is_saved_as(self, file: FileId, saved: SavedFile, listed: [FileId]) -> Bool {
  file < @maps.size
    and saved.name == @directory.names[file]
    and saved.is_frozen == @directory.frozen[file]
    and are_inside(saved.anchors, saved.bytes.size)
    and (every anchor in saved.anchors { anchor.target < listed.size })
    and renumbered(saved.source(), listed) == @contents.sources[file]
}

// A saved source, with each position turned back into the FileId that's listed there.
spec fn renumbered(source: [Cell], listed: [FileId]) -> [Cell] {
  source.map(cell => if cell is :inclusion(at) {
    Cell.inclusion(listed.get(at) else at)
  } else {
    cell
  })
}

fn positions_in(files: [FileId]) -> Map<FileId, FileId> {
  proved require files.size <= 1 << 32

  claim every file in files { result.get(file) is some(at) and files.get(at) == file }

  var positions = Map<FileId, FileId>()
  for position, file in files { positions[file] = u32(position) }
  positions
}

// Returns a file's own bytes, and where its inclusions come among them.
fn read_source(
  edit disk: Disk,
  owner: FileId,
  extents: [Extent],
  positions: Map<FileId, FileId>,
  listed: ProofOnly<List<FileId>>,
) -> (List<u8>, List<Anchor>) {
  spec log_bytes = (old disk).bytes(owner)

  proved require owner < disk.logs.size and are_in(extents, disk.bytes(owner))
  proved require every extent in extents {
    if extent is :inclusion(file) { positions.get(file) is some(at) and listed.get(at) == file }
  }

  claim identical(disk.logs, old disk.logs) and disk.used == old disk.used
  claim are_inside(result.1, result.0.size)
    and every anchor in result.1 { anchor.target < listed.size }
  claim renumbered(weave(result.0, result.1), listed) == cells_of(extents, log_bytes)

  var bytes = List<u8>(), anchors = List<Anchor>()
  for at, extent in extents {
    invariant renumbered(weave(bytes, anchors), listed) == cells_of(extents[..at], log_bytes)

    spec done = weave(bytes, anchors)
    proof spelling.next_extent(extents, at, log_bytes)
    match extent {
      :run(run) => {
        proof images.more_bytes_come_last(bytes, run.bytes(log_bytes), anchors)
        disk.read(owner, run, edit bytes)
      }
      :inclusion(target) => {
        anchors.push(Anchor { offset: bytes.size, target: positions[target] })
        prove weave(bytes, anchors) == done + [:inclusion(positions[target])]
      }
    }
  }

  (bytes, anchors)
}
