// The simulated disk. It's a log: new bytes always go at the end, and are never overwritten.

// Consecutive bytes on the disk. Each stored byte belongs to one run of one file.
pub data Run { address: Size, size: Size }

pub type Disk {
  log: List<u8> = [],

  // The bytes that some file still owns.
  pub readonly used: Size = 0,

  pub readonly bytes_read: Int = 0,
}

// Returns the part of a run between two offsets in it.
pub fn Run.part(self, start: Int, end: Int) -> Run {
  require 0 <= start <= end <= @size

  Run { address: @address + start, size: end - start }
}

fn Run.end(self) -> Int { @address + @size }

pub fn Disk.new() -> Disk { Disk {} }

pub fn Disk.store(edit self, bytes: [u8]) -> Run {
  run = Run { address: @log.size, size: bytes.size }
  @log.extend(bytes)
  @used += bytes.size
  run
}

// Lengthens the run that was stored last, by a copy of another run's bytes.
pub fn Disk.extend_run(edit self, edit run: Run, more: Run) {
  require run.end() == @log.size

  @log.grow_by(more.size, 0)
  @log.copy_items(more.address, run.end(), more.size)
  @used += more.size
  @bytes_read += more.size
  run.size += more.size
}

// This is the only way for content to leave the disk, so bytes_read misses nothing.
pub fn Disk.read(edit self, run: Run, receive: fn([u8])) {
  @bytes_read += run.size
  receive(@log[run.address..run.end()])
}

// Records that this many bytes no longer belong to a file.
pub fn Disk.release(edit self, size: Size) { @used -= size }
