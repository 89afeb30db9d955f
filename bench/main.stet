// Times the package on a large shelf of manuals, and on two awkward workloads.

import inlay { Volume }
import random

const manual_count = 500
const sections_per_manual = 400
const procedure_count = 100
const chain_depth = 20_000

fn main() {
  time_manuals()
  time_typing()
  time_chain()
}

// Prints the mean time of a step, which is given its own number.
fn time<E>(label: Str, repeats: Int, step: fn(Int) fails E) fails E {
  start = Clock.monotonic()
  for number in 0..repeats { step(number) }
  micros = F64((Clock.monotonic() - start).micros()) / F64(repeats)
  Console.print("{micros.to_fixed(2).pad_start(10)} us  {label}")
}

// Each manual alternates its own text with procedures, and every procedure includes the notice.
fn time_manuals() {
  var volume = Volume(1 << 30), rng = random.new(1), buffer = List.filled(1 << 20, u8(0))
  prose = rng.bytes(1000)
  manuals = List.filled_by(manual_count, n => "manual {n}")
  procedures = List.filled_by(procedure_count, n => "procedure {n}")
  volume.create("notice", [:bytes(prose[..200])])
  for name in procedures {
    volume.create(name, [:include("notice"), :bytes(prose[..800])])
  }

  for name in manuals { volume.create(name) }

  time("append a section", manual_count * sections_per_manual, n => {
    procedure = procedures[rng.below(procedure_count)]
    volume.append(manuals[n / sections_per_manual], [:bytes(prose), :include(procedure)])
  })

  size = volume.size(manuals[0])
  time("read a manual of {size} bytes", manual_count, n => {
    _ = volume.read_into(manuals[n], 0, edit buffer)
  })

  time("seek at random and read 64 bytes", 1_000_000, _ => {
    _ = volume.read_into(manuals[rng.below(manual_count)], rng.below(size), edit buffer[..64])
  })

  time("lengthen the notice", 1, _ => volume.append("notice", [:bytes("!")]))
  time("recalculate a manual's offset table", manual_count, n => { _ = volume.size(manuals[n]) })
  time("ask where the notice is used", 100, _ => { _ = volume.where_used("notice") })
  time_images(edit volume)
  time("freeze a manual", manual_count, n => volume.freeze(manuals[n], "frozen {n}"))
  time("supersede a procedure", 1, _ => volume.supersede(procedures[0], "notice"))
}

fn time_typing() {
  var volume = Volume(1 << 30), rng = random.new(1)
  volume.create("draft", [:bytes(rng.bytes(1_000_000))])
  time("insert a byte at random in a file of 1 MB", 100_000, _ => {
    volume.insert("draft", rng.below(1_000_000), [:bytes("x")])
  })

  time("read that file", 100, _ => { _ = volume.read_all("draft") })
}

fn time_chain() {
  var volume = Volume(1 << 30)
  volume.create("0", [:bytes("x")])
  time("add a file at the bottom of a chain of {chain_depth}", chain_depth, n => {
    volume.create("{n + 1}", [:bytes("x")])
    volume.append("{n}", [:include("{n + 1}")])
  })

  time("read that chain", 1, _ => { _ = volume.read_all("0") })
  time_images(edit volume)
}

fn time_images(edit volume: Volume) {
  var image = List<u8>()
  time("save that volume", 1, _ => { image = volume.save() })
  time("load its {image.size} bytes", 1, _ => { _ = Volume.load(image, volume.capacity) })
}
