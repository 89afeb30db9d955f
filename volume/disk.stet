// The simulated disk. It's a log: new bytes always go at the end, and are never overwritten.
// Space is reclaimed by moving the bytes that are still in use to a new log.

// Copying this much costs less than the extra extent would in every later edit and read.
const max_copied_join = 512

// Consecutive bytes on the disk. Each stored byte belongs to one run of one file.
pub data Run { address: Size, size: Size }

pub type Disk {
  // This is private, so that no code can read it without being counted.
  log: List<u8> = [],

  // The bytes that some file still owns.
  pub readonly used: Size = 0,

  pub readonly bytes_read: Int = 0,
}
  claim @used <= @log.size

// Returns the part of a run between two offsets in it.
pub fn Run.part(self, start: Int, end: Int) -> Run {
  require 0 <= start <= end <= @size, @end() <= Size.max_items()

  Run { address: @address + start, size: end - start }
}

// Returns the two runs as one, if the second starts where the first ends.
fn Run.followed_by(self, next: Run) -> Run? {
  proved require next.end() <= Size.max_items()

  if @end() == next.address { Run { ..self, size: @size + next.size } } else { none }
}

fn Run.end(self) -> Int { @address + @size }

pub spec fn Run.is_in(self, log: [u8]) -> Bool { @address + @size <= log.size }

pub spec fn Run.bytes(self, log: [u8]) -> [u8] {
  if @is_in(log) { log[@address..@address + @size] } else { [] }
}

pub spec fn Disk.bytes(self) -> [u8] { @log }

pub fn Disk.new() -> Disk { Disk {} }

pub fn Disk.store(edit self, bytes: [u8]) -> Run {
  run = Run { address: @log.size, size: bytes.size }
  @log.extend(bytes)
  @used += bytes.size
  run
}

// Lengthens the run that was stored last, by a copy of another run's bytes.
pub fn Disk.extend_run(edit self, edit run: Run, more: Run) {
  require run.end() == @log.size
  proved require more.is_in(@log)

  claim @log == old @log + more.bytes(old @log) and @used == old @used + more.size

  @log.grow_by(more.size, 0)
  @log.copy_items(more.address, run.end(), more.size)
  @used += more.size
  @count_read(more.size)
  run.size += more.size
}

// Replaces two runs with one that has the bytes of both, if that's cheap.
pub fn Disk.join(edit self, left: Run, right: Run) -> Run? {
  proved require left.is_in(@log) and right.is_in(@log)

  claim (old @log).is_prefix_of(@log) and @used == old @used
  claim if result is some(both) {
    both.is_in(@log) and both.bytes(@log) == left.bytes(old @log) + right.bytes(old @log)
  }

  if left.followed_by(right) is some(adjacent) { return adjacent }
  if left.size + right.size > max_copied_join { return none }

  var both = @store([])
  @extend_run(edit both, left)
  @extend_run(edit both, right)
  @release(both.size)
  both
}

// Adds a run's bytes to the end of a list.
pub inline fn Disk.read(edit self, run: Run, edit bytes: List<u8>) {
  proved require run.is_in(@log)

  @count_read(run.size)
  bytes.extend(@log[run.address..run.end()])
}

pub inline fn Disk.read_into(edit self, run: Run, edit buffer: [u8]) {
  proved require run.is_in(@log) and buffer.size == run.size

  @count_read(run.size)
  buffer.copy_from(@log[run.address..run.end()])
}

inline fn Disk.count_read(edit self, size: Size) {
  @bytes_read = @bytes_read.checked_add(size) else panic("reading 2^63 bytes would take decades")
}

// Records that this many bytes no longer belong to a file.
pub fn Disk.release(edit self, size: Size) {
  proved require size <= @used

  @used -= size
}

// The bytes in the log that no file owns any more.
pub fn Disk.garbage(self) -> Int { @log.size - @used }

// What a disk held before it started a new log.
pub type OldLog { log: List<u8> }

pub spec fn OldLog.bytes(self) -> [u8] { @log }

// Every run that's in use then has to be carried over.
pub fn Disk.start_new_log(edit self) -> OldLog {
  old_log = OldLog { log: @log.take() }
  @log.reserve(@used)
  @used = 0
  old_log
}

pub fn Disk.carry_over(edit self, old_log: OldLog, run: Run) -> Run {
  proved require run.is_in(old_log.log)

  @count_read(run.size)
  @store(old_log.log[run.address..run.end()])
}
