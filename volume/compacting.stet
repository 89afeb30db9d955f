// Reclaims the dead bytes that edits leave in a file's log.

part of block_map

// Moving an extent to a new log takes about as long as copying this many bytes.
const bytes_per_extent = 64

// Drops the garbage in a file's log, lays its runs out in order, and joins those that end up next
// to each other. Waiting until the garbage outweighs that work keeps its cost constant for each
// byte written. If it does the work, the offset table is left cleared.
pub fn BlockMap.compact_if_due(edit self, edit disk: Disk, file: FileId) {
  spec old_bytes = (old disk).bytes(file)

  proved require file < disk.logs.size and are_in(@extents, disk.bytes(file))
  proved require disk.logs[file].used == run_bytes(@extents)

  claim identical(self, old self) or @is_cleared()
  claim disk.keeps_others(old disk, file) and disk.used == old disk.used
  claim spell(@extents, disk.bytes(file), cells_of(old @extents, old_bytes))

  used = disk.logs[file].used
  if disk.logs[file].garbage() <= max(used, bytes_per_extent * @extents.size) { return }

  old_log = disk.start_compacting(file)
  var extents = List<Extent>()
  for at, extent in @extents {
    invariant disk.keeps_others(old disk, file)
      and disk.logs[file].used == run_bytes(@extents[..at])
    invariant spell(extents, disk.bytes(file), cells_of(@extents[..at], old_bytes))

    spec earlier_bytes = disk.bytes(file)
    moved = if extent is :run(run) {
      Extent.run(disk.carry_over(file, old_log, run))
    } else {
      extent
    }

    proof spelling.longer_log_keeps(extents, earlier_bytes, disk.bytes(file))
    push_joined(edit extents, moved, edit disk, file)
  }

  self = BlockMap(extents)
}
