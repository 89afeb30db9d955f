// The time to link files mustn't grow with the square of their number. These tests set no time
// limit, so code that is that slow runs out of steps on any machine.

import inlay { Part, Problem, Volume }
import random
import ./samples { add_chain_bottom_up, add_chain_top_down, add_library, add_many, numbered }

const depth = 100_000
const width = 40_000

test "a long chain is quick to build when each of its files includes the notice" {
  var volume = Volume(1 << 20)
  volume.create("notice", [:bytes("!")])
  add_chain_top_down(edit volume, numbered("", depth), [:include("notice")])
  expect volume.read_all("0") == "!".repeat(depth).bytes
}

test "a long chain is quick to build again after it was destroyed" {
  var volume = Volume(1 << 20)
  add_chain_top_down(edit volume, numbered("", depth), [:bytes("a")])
  for level in 0..depth { volume.destroy("{level}") }
  add_chain_top_down(edit volume, numbered("", depth), [:bytes("b")])
  expect volume.read_all("0") == "b".repeat(depth).bytes
}

test "a long chain is quick to build when each of its files includes a large handbook" {
  var volume = Volume(1 << 20)
  volume.create("handbook")
  for page in 0..1000 {
    volume.create("page {page}", [:bytes("p")])
    volume.append("handbook", [:include("page {page}")])
  }

  add_chain_top_down(edit volume, numbered("", depth), [:include("handbook")])
  expect volume.size("0") == 1000 * depth
}

test "a file at the bottom of one long chain is quick to fill with sections that share another" {
  var volume = Volume(1 << 20)
  add_chain_top_down(edit volume, numbered("", depth), [])
  add_chain_bottom_up(edit volume, numbered("shared ", depth / 2 + 1), [:bytes("s")])
  sections = add_many(edit volume, "section ", depth, [:include("shared {depth / 2}")])
  for section in sections { volume.append("{depth - 1}", [:include(section)]) }
  expect volume.size("0") == depth
}

test "a large glossary is quick to add to each section of a book that many manuals include" {
  var volume = Volume(1 << 20), rng = random.new(1)
  var sections = add_many(edit volume, "s", width, [:bytes("x")])
  add_library(edit volume, sections, entry_count: width, manual_count: width)
  if each(false, true) { rng.shuffle(edit sections) }
  for section in sections { volume.append(section, [:include("glossary")]) }
  expect volume.size("m0") == 1_600_040_000 and volume.read("m0", 40_000, 3) == "yxy".bytes
  expect volume.append("e0", [:include("s0")]) fails :would_loop(["e0", "s0", "glossary", "e0"])
}

test "each section's own notice is quick to supersede with a large glossary" {
  var volume = Volume(1 << 20)
  notices = add_many(edit volume, "n", width, [:bytes("x")])
  sections = numbered("s", width)
  for number, section in sections { volume.create(section, [:include(notices[number])]) }
  add_library(edit volume, sections, entry_count: width, manual_count: width)
  for number, notice in notices {
    expect volume.supersede(notice, "glossary") == [sections[number]]
  }

  expect volume.size("m0") == 1_600_000_000 and volume.read("m0", 0, 1) == "y".bytes
}

test "a book that many manuals include is quick to refuse in each of its sections" {
  var volume = Volume(1 << 20)
  sections = add_many(edit volume, "s", width, [:bytes("x")])
  add_library(edit volume, sections, entry_count: each(0, width), manual_count: width)
  image = volume.save()
  for section in sections {
    expect volume.append(section, [:include("book")]) fails Problem.would_loop([
      section,
      "book",
      section,
    ])
  }

  expect volume.append("s3", [:include("m7"), :include("book")]) fails :would_loop([
    "s3", "m7", "book", "s3",
  ])
  expect volume.save() == image
}

// Each file in the spine includes the next. Down to its waist, each has a crowd of other users, and
// from there on, each includes a crowd of other files.
test "a short loop is quick to refuse beside crowds of files that aren't in it" {
  var volume = Volume(0)
  spine = add_many(edit volume, "spine ", 4, [])
  crowd = add_many(edit volume, "entry ", 10_000, [])
  volume.create("glossary", crowd.map(name => Part.include(name)))
  for level in 1..spine.size { volume.append(spine[level - 1], [:include(spine[level])]) }

  waist = each(0..4)
  for name in spine[waist..] {
    volume.insert(name, 0, crowd.map(entry => Part.include(entry)))
  }

  add_many(edit volume, "manual ", crowd.size, spine[..waist + 1].map(name => Part.include(name)))

  (top, bottom) = (spine[0], spine[3])
  (whole_loop, superseding_loop) = ([bottom] + spine, [spine[2]] + spine[..3])
  for _ in crowd {
    expect volume.insert(bottom, 0, [:include(top)]) fails Problem.would_loop(whole_loop)
    expect volume.append(bottom, [:include("glossary"), :include(top)]) fails Problem.would_loop(
      whole_loop
    )
    expect volume.append(top, [:include(top)]) fails Problem.would_loop([top, top])
    expect volume.supersede(bottom, top) fails Problem.would_loop(superseding_loop)
  }
}
