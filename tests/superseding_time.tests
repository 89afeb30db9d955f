// The time to supersede a file mustn't grow with the square of its users or inclusions. These tests
// set no time limit, so code that is that slow runs out of steps on any machine.

import inlay { Part, Problem, Volume }
import ./samples { add_chain_bottom_up, add_many, doublings, numbered }

const count = 100_000

test "superseding is quick with many users, and many inclusions in one file" {
  var volume = Volume(1000)
  volume.create("old", [:bytes("o")])
  add_many(edit volume, "manual ", count, [:include("old")])
  volume.create("book", List.filled(count, Part.include("old")))
  volume.create("new", [:bytes("NN")])
  changed = volume.supersede("old", "new")
  expect changed.size == count + 1 and changed.is_sorted()
  for number in 0..count { expect volume.read_all("manual {number}") == "NN".bytes }
  expect volume.size("book") == 2 * count
}

test "superseding is quick when the new file is deep, and too large at the bottom" {
  var volume = doublings("a", 62)
  volume.create("old", [:bytes("o")])
  add_many(edit volume, "manual ", count, [:include("old")])
  add_chain_bottom_up(edit volume, numbered("link ", count + 1) + ["new"], [:include("62")])
  volume.write("0", [:bytes("ab")])
  expect volume.supersede("old", "new").size == count
  expect volume.size("manual 0") fails :too_large("manual 0")
}

test "superseding is quick when the users include each other" {
  var volume = Volume(1000)
  volume.create("old", [:bytes("o")])
  add_many(edit volume, "manual ", count, [:include("old")])
  for number in 1..count {
    volume.append("manual {number - 1}", [:include("manual {number}")])
  }

  expect volume.size("manual 0") == count
  volume.create("new", [:bytes("NN")])
  expect volume.supersede("old", "new").size == count
  expect volume.size("manual 0") == 2 * count
}

test "superseding is quick to refuse a long loop through the last of many users" {
  var volume = Volume(1000)
  volume.create("old", [:bytes("o")])
  add_many(edit volume, "manual ", count, [:include("old")])
  last = "manual {count - 1}"
  chain = numbered("link ", count + 1) + ["new"]
  add_chain_bottom_up(edit volume, chain, [:include(last)])
  shown = [last] + chain.reversed() + [last]
  expect volume.supersede("old", "new") fails Problem.would_loop(shown)
}
