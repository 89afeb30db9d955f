// The private steps that turn an image's files into a volume's. Each file's position in the image
// becomes its FileId.

part of inlay

// Returns none if a name is used twice.
fn directory_of(files: [SavedFile]) -> Directory? {
  var directory = Directory()
  for file in files {
    if directory.ids.has(file.name) { return none }
    _ = directory.add(file.name, file.is_frozen)
  }

  directory
}

// The offset tables are left for the first reader, so a file may be too large to have one.
fn store_all(files: [SavedFile]) -> (Disk, List<BlockMap>) {
  var disk = Disk(), maps = List<BlockMap>()
  for file in files {
    maps.push(BlockMap(extents_of(disk.store(file.bytes), file.anchors)))
  }

  (disk, maps)
}

// Cuts the run of a file's own bytes where its inclusions go.
fn extents_of(own: Run, anchors: [Anchor]) -> List<Extent> {
  var extents = List<Extent>(), done = 0
  for anchor in anchors {
    if done < anchor.offset { extents.push(:run(own.part(done, anchor.offset))) }
    extents.push(:inclusion(anchor.target))
    done = anchor.offset
  }

  if done < own.size { extents.push(:run(own.part(done, own.size))) }
  extents
}
