// The simulated disk. It has a log for each file: new bytes always go at the end, and are never
// overwritten. Space is reclaimed by starting a new log, so that never involves another file.

import ./file_id { FileId }

// Copying this much costs less than the extra extent would in every later edit and read.
const max_copied_join = 512

// Consecutive bytes in a file's log. Each stored byte belongs to one run.
pub data Run { address: Size, size: Size }

pub type Log {
  // This is private, so that no code can read it without being counted.
  stored: List<u8> = [],

  // The bytes that the file still owns.
  pub readonly used: Size = 0,
}
  claim @used <= @stored.size

pub type Disk {
  pub readonly logs: List<Log> = [],
  pub readonly used: Size = 0,
  pub readonly bytes_read: Int = 0,
}
  claim @used == @logs.sum(log => log.used)

// Returns the part of a run between two offsets in it.
pub fn Run.part(self, start: Int, end: Int) -> Run {
  require 0 <= start <= end <= @size, @end() <= Size.max_items()

  Run { address: @address + start, size: end - start }
}

// Returns the two runs as one, if the second starts where the first ends.
fn Run.followed_by(self, next: Run) -> Run? {
  proved require next.end() <= Size.max_items()

  if @end() == next.address { Run { ..self, size: @size + next.size } } else { none }
}

fn Run.end(self) -> Int { @address + @size }

pub spec fn Run.is_in(self, log_bytes: [u8]) -> Bool { @address + @size <= log_bytes.size }

pub spec fn Run.bytes(self, log_bytes: [u8]) -> [u8] {
  if @is_in(log_bytes) { log_bytes[@address..@address + @size] } else { [] }
}

pub spec fn Log.bytes(self) -> [u8] { @stored }

// The bytes that the file doesn't own any more.
pub fn Log.garbage(self) -> Int { @stored.size - @used }

pub spec fn Disk.bytes(self, file: FileId) -> [u8] {
  if file < @logs.size { @logs[file].stored } else { [] }
}

// Whether just this file's log has changed.
pub spec fn Disk.keeps_others(self, before: Disk, file: FileId) -> Bool {
  file < @logs.size
    and @logs.size == before.logs.size
    and @used - @logs[file].used == before.used - before.logs[file].used
    and every other, log in @logs { other == file or identical(log, before.logs[other]) }
}

// Whether that log also still has all of its bytes.
pub spec fn Disk.extends(self, before: Disk, file: FileId) -> Bool {
  @keeps_others(before, file) and before.bytes(file).is_prefix_of(@bytes(file))
}

pub fn Disk.new() -> Disk { Disk {} }

// Makes room for the next FileId.
pub fn Disk.add_file(edit self) { @logs.push(Log {}) }

pub fn Disk.store(edit self, file: FileId, bytes: [u8]) -> Run {
  proved require file < @logs.size

  edit log = @logs[file]
  run = Run { address: log.stored.size, size: bytes.size }
  log.stored.extend(bytes)
  log.used += bytes.size
  @used = total_of(@used, bytes.size)
  run
}

// Gives a file a log of just these bytes, without copying them, and returns their run.
pub fn Disk.adopt(edit self, file: FileId, take bytes: List<u8>) -> Run {
  proved require file < @logs.size

  run = Run { address: 0, size: bytes.size }
  _ = @replace_log(file, Log { used: run.size, stored: bytes })
  run
}

// Frees all of a file's bytes, live and dead.
pub fn Disk.drop_log(edit self, file: FileId) {
  proved require file < @logs.size

  _ = @replace_log(file, Log {})
}

// Gives a file an empty log that has room for its live bytes, and returns the old one to carry them
// over from.
pub fn Disk.start_compacting(edit self, file: FileId) -> Log {
  proved require file < @logs.size

  var room = List<u8>()
  room.reserve(@logs[file].used)
  @replace_log(file, Log { stored: room })
}

fn Disk.replace_log(edit self, file: FileId, take log: Log) -> Log {
  proved require file < @logs.size

  @used = total_of(@used - @logs[file].used, log.used)
  replace(edit @logs[file], log)
}

fn total_of(used: Size, more: Size) -> Size {
  Size.of(used + more) else panic("memory would run out long before it held 2^56 bytes")
}

// Copies a run from a file's old log to its new one.
pub fn Disk.carry_over(edit self, file: FileId, old_log: Log, run: Run) -> Run {
  proved require file < @logs.size and run.is_in(old_log.stored)

  @count_read(run.size)
  @store(file, old_log.stored[run.address..run.end()])
}

// Replaces two runs with one that has the bytes of both, if that's cheap.
pub fn Disk.join(edit self, file: FileId, left: Run, right: Run) -> Run? {
  spec old_bytes = (old self).bytes(file)

  proved require file < @logs.size and left.is_in(@bytes(file)) and right.is_in(@bytes(file))

  claim @extends(old self, file) and @used == old @used
  claim if result is some(both) {
    both.is_in(@bytes(file))
      and both.bytes(@bytes(file)) == left.bytes(old_bytes) + right.bytes(old_bytes)
  }

  if left.followed_by(right) is some(adjacent) { return adjacent }
  if left.size + right.size > max_copied_join { return none }

  both = Run { address: @logs[file].stored.size, size: left.size + right.size }
  @logs[file].repeat(left)
  @logs[file].repeat(right)
  @count_read(both.size)
  both
}

// Adds a copy of a run's bytes at the end.
fn Log.repeat(edit self, run: Run) {
  proved require run.is_in(@stored)

  claim @stored == old @stored + run.bytes(old @stored) and @used == old @used

  end = @stored.size
  @stored.grow_by(run.size, 0)
  @stored.copy_items(run.address, end, run.size)
}

// Adds a run's bytes to the end of a list.
pub inline fn Disk.read(edit self, file: FileId, run: Run, edit bytes: List<u8>) {
  proved require file < @logs.size and run.is_in(@bytes(file))

  @count_read(run.size)
  bytes.extend(@logs[file].stored[run.address..run.end()])
}

pub inline fn Disk.read_into(edit self, file: FileId, run: Run, edit buffer: [u8]) {
  proved require file < @logs.size and run.is_in(@bytes(file)) and buffer.size == run.size

  @count_read(run.size)
  buffer.copy_from(@logs[file].stored[run.address..run.end()])
}

inline fn Disk.count_read(edit self, size: Size) {
  @bytes_read = @bytes_read.checked_add(size) else panic("reading 2^63 bytes would take decades")
}

// Records that this many bytes no longer belong to a file.
pub fn Disk.release(edit self, file: FileId, size: Size) {
  proved require file < @logs.size and size <= @logs[file].used

  @used -= size
  @logs[file].used -= size
}
