// These tests look inside the volume. Those in tests/ see only what a caller does.

import random
import ./tests/samples { add_many, manuals, numbered }

// Offset tables: which ones a change marks for recalculation.

fn Volume.unmeasured_files(self) -> List<Text> {
  @list().filter(name => @maps[@directory.ids[name]].measurement() == :unmeasured)
}

test "a change of length marks only the affected tables, and a read mends only those it needs" {
  var volume = manuals()
  volume.create("saw", [:bytes("Saw")])
  volume.write("notice", [:bytes("Very hot!")])
  expect volume.unmeasured_files() == ["chapter", "drill", "pump"]
  expect volume.size("pump") == 16
  expect volume.unmeasured_files() == ["drill"] and volume.bytes_read() == 0
}

test "a change that keeps the length marks no table" {
  var volume = manuals()
  volume.write("notice", [:bytes("Icy!")])
  volume.replace("chapter", 0, 1, [:bytes("[")])
  volume.exclude("chapter", "pump")
  expect volume.unmeasured_files().is_empty()
}

test "taking out the inclusions of an empty file marks no table" {
  var volume = manuals()
  volume.create("blank")
  volume.append("chapter", [:include("blank")])
  expect volume.exclude("chapter", "blank") == 1
  expect volume.unmeasured_files().is_empty()
}

test "excluding from an unmeasured file recalculates no table" {
  var volume = manuals()
  volume.write("notice", [:bytes("Very hot!")])
  volume.exclude("drill", "notice")
  expect volume.unmeasured_files() == ["chapter", "drill", "pump"]
}

test "superseding marks only the tables above the old file, and none if the length is the same" {
  var volume = manuals()
  volume.create("icy", [:bytes("Icy!")])
  volume.create("sharp", [:bytes("Sharp!")])
  volume.create("saw", [:include("sharp")])
  volume.supersede("notice", "icy")
  expect volume.unmeasured_files().is_empty() and volume.read_all("pump") == "Pump <Icy!>".bytes
  volume.supersede("icy", "sharp")
  expect volume.unmeasured_files() == ["chapter", "drill", "pump"]
}

type Change = write | replace | exclude | freeze

// It asks a copy, since asking recalculates offset tables.
fn Volume.peek_size(self, name: Str) -> Int {
  var other = copy self
  other.size(name)
}

test "any change marks only tables above a file whose length it changes" (seed: u64) {
  var volume = manuals(), rng = random.new(seed)
  names = volume.list()
  for step in 0..100 {
    (name, other) = (names[rng.below(names.size)], names[rng.below(names.size)])
    choices = [Part.bytes("ab"), :include(other), :bytes("c")]
    parts = choices[rng.below(4)..].first_items(rng.below(3))
    (size, unmeasured) = (volume.peek_size(name), volume.unmeasured_files())
    match Change.all[rng.below(Change.all.size)] {
      :write => volume.write(name, parts)
      :replace => volume.replace(name, rng.below(size + 1), rng.below(3), parts)
      :exclude => volume.exclude(name, other)
      :freeze => volume.freeze(name, "copy {step}")
    } catch _ {}

    affected = if volume.peek_size(name) == size { [] } else { volume.where_used(name) }
    marked = volume.unmeasured_files().filter(file => names.has(file) and not unmeasured.has(file))
    expect marked.all(file => file == name or affected.has(file))
    _ = volume.size(other)
  }
}

// The disk: joining runs, and reclaiming dead bytes.

fn Volume.garbage(self) -> Int { @disk.logs.sum(log => log.garbage()) }

test "rewriting a notice over and over leaves little garbage on the disk" {
  var volume = manuals()
  for edition in 0..1000 {
    volume.write("notice", [:bytes("Edition {edition}")])
    expect 0 <= volume.garbage() < 50
  }

  expect volume.read_all("pump") == "Pump <Edition 999>".bytes
}

test "compacting joins a file's runs, and marks no table" {
  var volume = manuals()
  volume.create("saw", [:bytes("a".repeat(400)), :bytes("b".repeat(400)), :include("notice")])
  volume.erase("saw", 1, 798)
  expect volume.garbage() == 0 and volume.unmeasured_files().is_empty()
  expect volume.maps[volume.directory.ids["saw"]].extents.size == 2
  expect volume.read_all("saw") == "abHot!".bytes
}

test "edits of all sizes keep a long file right, and its map short" (seed: u64) {
  var volume = Volume(1 << 20), rng = random.new(seed)
  var expected = rng.bytes(20_000)
  volume.create("draft", [:bytes(expected)])
  for _ in 0..200 {
    limit = if rng.chance(0.2) { 1000 } else { 3 }
    offset = rng.below(expected.size + 1)
    count = min(rng.below(limit), expected.size - offset)
    bytes = rng.bytes(rng.below(limit))
    volume.replace("draft", offset, count, [:bytes(bytes)])
    expected.replace_range(offset, offset + count, bytes)
    expect volume.maps[0].extents.size <= 1 + expected.size / 128
  }

  expect volume.read_all("draft") == expected and volume.bytes_used() == expected.size
}

// Returns how many bytes the changes copied, and how many dead ones they left.
fn Volume.work_on_a_draft(edit self, seed: u64) -> (Int, Int) {
  var rng = random.new(seed)
  (bytes_read, garbage) = (@bytes_read(), @garbage())
  @create("draft")
  for _ in 0..100 {
    bytes = rng.bytes(rng.below(2000))
    size = @size("draft")
    offset = rng.below(size + 1)
    match rng.below(10) {
      0 => @write("draft", [:bytes(bytes)])
      1 => {
        @destroy("draft")
        @create("draft", [:bytes(bytes)])
      }
      else => @replace("draft", offset, rng.below(size - offset + 1), [:bytes(bytes)])
    }

    expect @garbage() - garbage <= @size("draft") + 1000
  }

  (@bytes_read() - bytes_read, @garbage() - garbage)
}

test "a file's dead bytes are reclaimed with the same work, whatever other files there are" (
  seed: u64,
) {
  var alone = Volume(1 << 20), crowded = Volume(1 << 20), rng = random.new(seed)
  crowded.create("notice", [:bytes(rng.bytes(rng.below(100)))])
  choices = [Part.bytes("ab"), :include("notice"), :bytes("c")]
  for name in add_many(edit crowded, "manual ", rng.below(200), choices[rng.below(4)..]) {
    if rng.chance(0.5) { crowded.destroy(name) }
  }

  expect crowded.work_on_a_draft(seed) == alone.work_on_a_draft(seed)
}

// Ranks: how much work it takes to keep them in order.

// Each of these gives the files other ranks to start with.
type Creation = first_to_last | last_to_first | shuffled | in_reused_slots
type Linking = top_down | bottom_up | shuffled | in_pairs_top_down

test "a chain linked in any order moves each file's rank only a few times" (
  creation: Creation,
  linking: Linking,
  has_notice: Bool,
  seed: u64,
) {
  count = 256
  var volume = Volume(10), rng = random.new(seed), files = List.filled_by(count, n => n)
  volume.create("notice", [:bytes("!")])
  match creation {
    :first_to_last => {}
    :last_to_first => files.reverse()
    :shuffled => rng.shuffle(edit files)
    :in_reused_slots => {
      for file in files { volume.create("{file}") }
      for file in files { volume.destroy("{file}") }
    }
  }

  for file in files {
    volume.create("{file}", if has_notice { [:include("notice")] } else { [] })
  }

  var users = List.filled_by(count - 1, n => n), moves = 0
  match linking {
    :top_down => {}
    :bottom_up => users.reverse()
    :shuffled => rng.shuffle(edit users)
    :in_pairs_top_down => users.sort_by_int(user => user % 2)
  }

  for user in users {
    before = volume.links.ranks
    volume.append("{user}", [:include("{user + 1}")])
    for file, rank in before {
      if volume.links.ranks[file] != rank { moves += 1 }
    }
  }

  // Walking over one side of every link would average count / 2 moves a file, or count / 4 in
  // pairs.
  expect moves <= 16 * count
  expect volume.size("0") == if has_notice { count } else { 0 }
}

type Shape = wide | deep
type Sharing = directly | through_a_new_file | by_superseding

// Creates this many files, and then one that includes them all, side by side or through a chain.
fn Volume.create_with_targets(edit self, name: Str, count: Size, shape: Shape) {
  files = add_many(edit self, "under {name} ", count, [])
  if shape == :deep {
    for level in 1..count { @append(files[level], [:include(files[level - 1])]) }
  }

  included = if shape == :deep { files.last_items(1) } else { files[..] }
  @create(name, included.map(file => Part.include(file)))
}

// Adds this many files that include an existing one, side by side or through a chain.
fn Volume.add_users_of(edit self, name: Str, count: Size, shape: Shape) {
  files = add_many(edit self, "over {name} ", count, [:include(name)])
  if shape == :deep {
    for level in 1..count { @write(files[level], [:include(files[level - 1])]) }
  }
}

// A file can only go up once its users have been looked at, or down once its extents have.
fn Volume.work_to_move_from(self, ranks: [Int]) -> Int {
  var work = 0
  for file, rank in ranks {
    if @links.ranks[file] > rank { work += 1 + @links.users[file].size }
    if @links.ranks[file] < rank { work += 1 + @maps[file].extents.size }
  }

  work
}

test "sharing a file among a book's sections moves what's above and below only a few times" (
  above: Shape,
  below: Shape,
  sharing: Sharing,
  seed: u64,
) {
  count = 512
  var volume = Volume(0), rng = random.new(seed), work = 0
  var notices = add_many(edit volume, "notice ", count, [])
  sections = notices.map(notice => "section of {notice}")
  for at, section in sections { volume.create(section, [:include(notices[at])]) }
  volume.create("book", sections.map(section => Part.include(section)))
  volume.create_with_targets("glossary", 1 + rng.below(count), below)
  volume.add_users_of("book", rng.below(count), above)
  if rng.chance(0.3) { volume = Volume.load(volume.save(), 0) }

  if rng.chance(0.5) { notices.reverse() }
  if rng.chance(0.3) { rng.shuffle(edit notices) }
  for notice in notices {
    before = volume.links.ranks
    match sharing {
      :directly => volume.append("section of {notice}", [:include("glossary")])
      :through_a_new_file => {
        volume.create("note on {notice}", [:include("glossary")])
        volume.append(notice, [:include("note on {notice}")])
      }
      :by_superseding => volume.supersede(notice, "glossary")
    }

    work += volume.work_to_move_from(before)
  }

  // Going over either side for each section would average about count / 2 for each.
  expect work <= 32 * count
}

test "a file that's given many inclusions at once goes up, though each alone would go down" {
  var volume = Volume(0)
  procedures = numbered("procedure ", 500)
  for name in procedures { volume.create_with_targets(name, 10, :wide) }
  volume.create("chapter")
  volume.add_users_of("chapter", 100, :wide)

  before = volume.links.ranks
  volume.write("chapter", procedures.map(name => Part.include(name)))
  expect volume.work_to_move_from(before) <= 1000
}
