// The time to rewrite a file mustn't grow with the other files on its volume.

import inlay { Part, Volume }
import random
import ./samples { add_many }

type Shelf = long_manuals | many_manuals | destroyed_manuals

test "a draft is quick to rewrite beside unrelated files" {
  var volume = Volume(1 << 20), rng = random.new(1)
  volume.create("notice", [:bytes("n")])
  match each(Shelf.all) {
    :long_manuals => add_many(edit volume, "m", 500, List.filled(400, Part.include("notice")))
    :many_manuals => add_many(edit volume, "m", 100_000, [:include("notice")])
    :destroyed_manuals => for name in add_many(edit volume, "m", 100_000, [:include("notice")]) {
      volume.destroy(name)
    }
  }

  prose = rng.bytes(200_000)
  volume.create("draft", [:bytes(prose[..100_000])])
  for edition in 1..=100_000 {
    volume.write("draft", [:bytes(prose[edition..edition + 100_000])])
  }

  expect volume.read_all("draft") == prose[100_000..] and volume.bytes_used() == 100_001
}
