// Volumes that several tests start from, and the helpers that they share.

import inlay { Part, Problem, Volume }

// The drill's manual includes the notice both directly and through a chapter.
pub fn manuals() -> Volume {
  var volume = Volume(1000)
  volume.create("notice", [:bytes("Hot!")])
  volume.create("chapter", [:bytes("<"), :include("notice"), :bytes(">")])
  volume.create("drill", [:bytes("Drill "), :include("chapter"), :include("notice"), :bytes(".")])
  volume.create("pump", [:bytes("Pump "), :include("chapter")])
  volume
}

// Two manuals share a notice, and one has a frozen edition. The files have 47 bytes of their own.
pub fn shelf(capacity: Size = 1000) -> Volume {
  var volume = Volume(capacity)
  volume.create("notice", [:bytes("Wait 5 min.")])
  volume.create("cleaning", [:bytes("Unplug. "), :include("notice")])
  volume.create("kettle", [:bytes("K: "), :include("cleaning")])
  volume.create("iron", [:bytes("I: "), :include("notice")])
  volume.freeze("kettle", "kettle-v1")
  volume
}

// File "0" holds the seed, and each later one includes the one before it twice.
pub fn doublings(seed: Str, levels: Int) -> Volume {
  var volume = Volume(1000)
  volume.create("0", [:bytes(seed)])
  for level in 1..=levels {
    half = "{level - 1}"
    volume.create("{level}", [:include(half), :include(half)])
  }

  volume
}

// Returns this many names, which are numbered from 0.
pub fn numbered(prefix: Str, count: Size) -> List<Text> {
  List.filled_by(count, number => "{prefix}{number}")
}

// Adds files that all have these parts, and returns their numbered names.
pub fn add_many(
  edit volume: Volume,
  prefix: Str,
  count: Size,
  parts: [Part],
) -> ignorable List<Text> {
  names = numbered(prefix, count)
  for name in names { volume.create(name, parts) }
  names
}

// Creates the files in order. The first has these parts, and each later one is created as an
// inclusion of the one before it.
pub fn add_chain_bottom_up(edit volume: Volume, names: [Text], bottom: [Part]) {
  volume.create(names[0], bottom)
  for level in 1..names.size { volume.create(names[level], [:include(names[level - 1])]) }
}

// Creates the files in order, all with these parts. As soon as each exists, it's appended to the
// one before it.
pub fn add_chain_top_down(edit volume: Volume, names: [Text], parts: [Part]) {
  volume.create(names[0], parts)
  for level in 1..names.size {
    volume.create(names[level], parts)
    volume.append(names[level - 1], [:include(names[level])])
  }
}

// Adds a book of these sections, a glossary of entries from e0, and manuals from m0, which include
// the book.
pub fn add_library(edit volume: Volume, sections: [Text], entry_count: Size, manual_count: Size) {
  volume.create("book", sections.map(name => Part.include(name)))
  entries = add_many(edit volume, "e", entry_count, [:bytes("y")])
  volume.create("glossary", entries.map(name => Part.include(name)))
  add_many(edit volume, "m", manual_count, [:include("book")])
}

// Returns the problem that a call fails with, or none if it succeeds.
pub fn refusal(call: fn() fails Problem) -> Problem? {
  call() catch problem { return problem }
  none
}
