// Volumes that several tests start from.

import inlay { Volume }

// The drill's manual includes the notice both directly and through a chapter.
pub fn manuals() -> Volume {
  var volume = Volume(1000)
  volume.create("notice", [:bytes("Hot!")])
  volume.create("chapter", [:bytes("<"), :include("notice"), :bytes(">")])
  volume.create("drill", [:bytes("Drill "), :include("chapter"), :include("notice"), :bytes(".")])
  volume.create("pump", [:bytes("Pump "), :include("chapter")])
  volume
}

// File "0" holds the seed, and each later one includes the one before it twice.
pub fn doublings(seed: Str, levels: Int) -> Volume {
  var volume = Volume(1000)
  volume.create("0", [:bytes(seed)])
  for level in 1..=levels {
    half = "{level - 1}"
    volume.create("{level}", [:include(half), :include(half)])
  }

  volume
}
