// The time to supersede a file mustn't grow with the square of its users or inclusions. These tests
// set no time limit, so code that is that slow runs out of steps on any machine.

import inlay { Part, Problem, Volume }
import ./samples { doublings }

const count = 100_000

fn add_manuals(edit volume: Volume) {
  volume.create("old", [:bytes("o")])
  for number in 0..count { volume.create("manual {number}", [:include("old")]) }
}

// Adds "new", at the top of a long chain that leads down to this file.
fn add_deep_successor(edit volume: Volume, bottom: Str) {
  volume.create("link 0", [:include(bottom)])
  for level in 1..=count {
    volume.create("link {level}", [:include("link {level - 1}")])
  }

  volume.create("new", [:include("link {count}")])
}

test "superseding is quick with many users, and many inclusions in one file" {
  var volume = Volume(1000)
  add_manuals(edit volume)
  volume.create("book", List.filled(count, Part.include("old")))
  volume.create("new", [:bytes("NN")])
  changed = volume.supersede("old", "new")
  expect changed.size == count + 1 and changed.is_sorted()
  for number in 0..count { expect volume.read_all("manual {number}") == "NN".bytes }
  expect volume.size("book") == 2 * count
}

test "superseding is quick when the new file is deep, and too large at the bottom" {
  var volume = doublings("a", 62)
  add_manuals(edit volume)
  add_deep_successor(edit volume, "62")
  volume.write("0", [:bytes("ab")])
  expect volume.supersede("old", "new").size == count
  expect volume.size("manual 0") fails :too_large("manual 0")
}

test "superseding is quick when the users include each other" {
  var volume = Volume(1000)
  add_manuals(edit volume)
  for number in 1..count {
    volume.append("manual {number - 1}", [:include("manual {number}")])
  }

  expect volume.size("manual 0") == count
  volume.create("new", [:bytes("NN")])
  expect volume.supersede("old", "new").size == count
  expect volume.size("manual 0") == 2 * count
}

test "superseding is quick to refuse a long loop through the last of many users" {
  var volume = Volume(1000)
  add_manuals(edit volume)
  last = "manual {count - 1}"
  add_deep_successor(edit volume, last)
  shown = [last, "new"] + List.filled_by(count + 1, level => "link {count - level}") + [last]
  expect volume.supersede("old", "new") fails Problem.would_loop(shown)
}
