// The time to save and load has to follow the image's length. These tests set no time limit, so
// code that takes its square runs out of steps on any machine.

import inlay { Problem, Volume }
import random
import ./layout { entry, image_of }
import ./samples { add_chain_bottom_up, numbered }

const depth = 100_000

type Order = ascending | descending | shuffled

fn levels(order: Order) -> List<Int> {
  var numbers = List.filled_by(depth, n => n), rng = random.new(1)
  match order {
    :ascending => {}
    :descending => numbers.reverse()
    :shuffled => rng.shuffle(edit numbers)
  }

  numbers
}

test "a long chain is quick to save and load, whatever the order of its names" {
  names = levels(each(Order.all)).map(level => level.zero_pad(6))
  var first = Volume(1)
  add_chain_bottom_up(edit first, names.reversed(), [:bytes("x")])
  image = first.save()
  expect first.save_only([names[0]]) == image

  var volume = Volume.load(image, capacity: 1)
  expect volume.read_all(names[0]) == "x".bytes
}

test "a long loop is quick to find" {
  files = List.filled_by(depth, n => entry("{n}", "", [(0, u64((n + 1) % depth))]))
  shown = List.filled_by(depth + 1, n => "{n % depth}")
  expect Volume.load(image_of(files), capacity: 0) fails Problem.would_loop(shown)
}

test "saving one small file doesn't go over the rest of the volume" {
  names = numbered("", depth)
  var volume = Volume(1)
  add_chain_bottom_up(edit volume, names.reversed(), [:bytes("x")])
  for _ in 0..depth { expect volume.save_only(names.last_items(1)).size < 100 }
}

test "a long name is saved and looked up once, however often it's included" {
  name = "n".repeat(100_000)
  image = image_of([entry("book", "", List.filled(depth, (0, 1))), entry(name, "x")])
  var volume = Volume.load(image, capacity: 1)
  expect volume.size("book") == depth and volume.save() == image
}
