// The time to link files mustn't grow with the square of their number. These tests set no time
// limit, so code that is that slow runs out of steps on any machine.

import inlay { Part, Volume }

const depth = 100_000

// Each file starts with these parts, and is then included by the one before it.
fn build_chain(edit volume: Volume, parts: [Part]) {
  volume.create("0", parts)
  for level in 1..depth {
    volume.create("{level}", parts)
    volume.append("{level - 1}", [:include("{level}")])
  }
}

test "a long chain is quick to build when each of its files includes the notice" {
  var volume = Volume(1 << 20)
  volume.create("notice", [:bytes("!")])
  build_chain(edit volume, [:include("notice")])
  expect volume.read_all("0") == "!".repeat(depth).bytes
}

test "a long chain is quick to build again after it was destroyed" {
  var volume = Volume(1 << 20)
  build_chain(edit volume, [:bytes("a")])
  for level in 0..depth { volume.destroy("{level}") }
  build_chain(edit volume, [:bytes("b")])
  expect volume.read_all("0") == "b".repeat(depth).bytes
}

test "a long chain is quick to build when each of its files includes a large handbook" {
  var volume = Volume(1 << 20)
  volume.create("handbook")
  for page in 0..1000 {
    volume.create("page {page}", [:bytes("p")])
    volume.append("handbook", [:include("page {page}")])
  }

  build_chain(edit volume, [:include("handbook")])
  expect volume.size("0") == 1000 * depth
}

test "a file at the bottom of one long chain is quick to fill with sections that share another" {
  var volume = Volume(1 << 20)
  build_chain(edit volume, [])
  volume.create("shared 0", [:bytes("s")])
  for level in 1..=depth / 2 {
    volume.create("shared {level}", [:include("shared {level - 1}")])
  }

  for section in 0..depth {
    volume.create("section {section}", [:include("shared {depth / 2}")])
  }

  for section in 0..depth {
    volume.append("{depth - 1}", [:include("section {section}")])
  }

  expect volume.size("0") == depth
}
