// The private steps that turn a volume's files into those of an image.

part of inlay

// Returns these files and all that they include, each once.
fn Volume.with_included(self, files: [FileId]) -> List<FileId> {
  var found = Set.of(files), searched = 0
  while searched < found.size {
    decreases (1 << 32) - searched

    map = @maps[found.key_at(searched)]
    for extent in map.extents {
      if extent is :inclusion(target) { found.add(target) }
    }

    searched += 1
  }

  found.keys()
}

// The files go in order of name, since their FileIds depend on the volume's past.
fn Volume.image_of(edit self, take files: List<FileId>) -> List<u8> {
  files.sort_by(file => @directory.names[file][..])
  var positions = Map<FileId, FileId>()
  for position, file in files { positions[file] = u32(position) }

  var saved = List<SavedFile>()
  for file in files {
    (bytes, anchors) = read_source(edit @disk, @maps[file].extents, positions)
    saved.push(SavedFile {
      name: @directory.names[file],
      is_frozen: @directory.frozen[file],
      bytes,
      anchors,
    })
  }

  images.encode(saved)
}

// Returns a file's own bytes, and where its inclusions come among them.
fn read_source(
  edit disk: Disk,
  extents: [Extent],
  positions: Map<FileId, FileId>,
) -> (List<u8>, List<Anchor>) {
  var bytes = List<u8>(), anchors = List<Anchor>()
  for extent in extents {
    match extent {
      :run(run) => disk.read(run, edit bytes)
      :inclusion(target) => anchors.push(Anchor { offset: bytes.size, target: positions[target] })
    }
  }

  (bytes, anchors)
}
