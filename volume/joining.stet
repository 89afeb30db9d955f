// Builds lists of extents in which neighboring runs are joined, so that block maps stay short.

import ./disk { Disk }
import ./extent { Extent }
import ./file_id { FileId }
import ./spelling { are_in, cells_of, spell }

// Adds an extent to a list. A run that follows another is merged with it, if that's cheap.
pub fn push_joined(edit extents: List<Extent>, next: Extent, edit disk: Disk, file: FileId) {
  proved require file < disk.logs.size
    and are_in(extents, disk.bytes(file))
    and next.is_in(disk.bytes(file))

  claim disk.extends(old disk, file) and disk.used == old disk.used
  claim spell(
    extents,
    disk.bytes(file),
    cells_of(old extents, (old disk).bytes(file)) + next.cells((old disk).bytes(file)),
  )

  if next is :run(right)
      and extents.last() is some(:run(left))
      and disk.join(file, left, right) is some(both) {
    proof spelling.longer_log_keeps(
      extents[..extents.size - 1],
      (old disk).bytes(file),
      disk.bytes(file),
    )
    extents[extents.size - 1] = :run(both)
  } else {
    extents.push(next)
    proof spelling.longer_log_keeps(extents, (old disk).bytes(file), disk.bytes(file))
  }
}

// Adds several extents in that way. Joining can lengthen the file's log, so the claims read the new
// extents from earlier_bytes, which is what that log held at some time when it already had them.
pub fn extend_joined(
  edit extents: List<Extent>,
  more: [Extent],
  edit disk: Disk,
  file: FileId,
  earlier_bytes: ProofOnly<List<u8>>,
) {
  spec start = cells_of(old extents, (old disk).bytes(file))

  proved require file < disk.logs.size
    and are_in(extents, disk.bytes(file))
    and are_in(more, earlier_bytes)
    and earlier_bytes.is_prefix_of(disk.bytes(file))

  claim disk.extends(old disk, file)
    and earlier_bytes.is_prefix_of(disk.bytes(file))
    and disk.used == old disk.used
  claim spell(extents, disk.bytes(file), start + cells_of(more, earlier_bytes))

  for at, extent in more {
    invariant disk.extends(old disk, file)
      and earlier_bytes.is_prefix_of(disk.bytes(file))
      and disk.used == old disk.used
    invariant spell(extents, disk.bytes(file), start + cells_of(more[..at], earlier_bytes))

    push_joined(edit extents, extent, edit disk, file)
  }
}
