// Makes long runs of random calls on a volume and on its plain version, and compares every answer.

import inlay { Part, Problem, Volume }
import random
import ./layout { plain_image }
import ./model { Cell, Model }
import ./samples { refusal }

// Few names and little space, so that loops and full disks are common.
// Copies get only the last two names, or else half the files would be frozen and refuse every edit.
const names: List<Text> = ["a", "b", "c", "d", "e", "f", "g", "h"]
const parts_that_fit = 10

// Reading is a step of its own. Reading after every change would never leave a file unmeasured.
type Step =
  | create
  | write
  | replace
  | insert
  | append
  | erase
  | exclude
  | supersede
  | freeze
  | destroy
  | read
  | save
  | load

type Trial { volume: Volume, model: Model, rng: random.Rng }

fn Trial.new(seed: u64, capacity: Size) -> Trial {
  Trial { volume: Volume(capacity), model: Model { capacity }, rng: random.new(seed) }
}

test "a volume agrees with its plain version" (seed: u64) {
  run_trial(seed, longest_part: 6, steps: 300)
}

// The disk joins two runs only if they come to 512 bytes or less.
test "it still agrees when runs are too long to join" (seed: u64) {
  set_time_limit(120s)
  run_trial(seed, longest_part: 700, steps: 150)
}

fn run_trial(seed: u64, longest_part: Size, steps: Int) {
  var trial = Trial(seed, capacity: parts_that_fit * longest_part)
  prose = trial.rng.bytes(longest_part + 30)
  for _ in 0..steps {
    trial.take_step(
      List.filled_by(trial.rng.below(4), _ => pick_part(edit trial.rng, prose, longest_part))
    )
    trial.compare_references()
  }

  for name in trial.volume.list() {
    expect trial.volume.read_all(name) == trial.model.expand(name)
  }
}

// The files above are rewritten too often to have many routes between them.
test "the loop shown is the shortest through the first inclusion at fault" (seed: u64) {
  var trial = Trial(seed, capacity: 0)
  files = List.filled_by(12, number => "{number}")
  for name in files {
    trial.volume.create(name)
    trial.model.create(name, [])
  }

  for _ in 0..60 {
    name = files[trial.rng.below(files.size)]
    parts = List.filled_by(2, _ => Part.include(files[trial.rng.below(files.size)]))
    actual = refusal(() => trial.volume.append(name, parts))
    expected = refusal(() => trial.model.replace(name, 0, 0, parts.flat_map(cells_of)))
    trial.compare_refusals(actual, expected)
  }
}

test "superseding agrees with the plain version when files have many routes between them" (
  seed: u64,
) {
  var trial = Trial(seed, capacity: 100)
  for name in names {
    part = Part.bytes(name.bytes.first_items(trial.rng.below(2)))
    trial.volume.create(name, [part])
    trial.model.create(name, cells_of(part))
  }

  for _ in 0..30 {
    (name, part) = (pick_name(edit trial.rng), Part.include(pick_name(edit trial.rng)))
    actual = refusal(() => trial.volume.insert(name, 0, [part]))
    expected = refusal(() => trial.model.replace(name, 0, 0, cells_of(part)))
    trial.compare_refusals(actual, expected)

    trial.compare_superseding(pick_name(edit trial.rng), pick_name(edit trial.rng))
    trial.compare_references()
    trial.compare_read(pick_name(edit trial.rng))
  }

  trial.compare_images(names)
}

test "an image is refused as a loop just when it has one, and the loop shown is real" (seed: u64) {
  var rng = random.new(seed), model = Model { capacity: 0 }
  for name in names {
    model.files[name] = List.filled_by(rng.below(3), _ => Cell.include(pick_name(edit rng)))
  }

  // Each loop that's shown is broken, until the image loads.
  while refusal(() => { _ = Volume.load(plain_image(model, names), capacity: 0) })
      is some(problem) {
    :would_loop(shown) = problem else panic("{problem}")
    expect shown.size >= 2 and shown.first() == shown.last()
    for i in 1..shown.size { expect model.files[shown[i - 1]].has(:include(shown[i])) }
    model.files[shown[0]].retain(cell => cell != :include(shown[1]))
  }

  volume = Volume.load(plain_image(model, names), capacity: 0)
  for name in names {
    expect volume.where_used(name) == model.where_used(name)
      and not volume.where_used(name).has(name)
  }
}

fn Trial.take_step(edit self, parts: [Part]) {
  name = pick_name(edit @rng)
  other = pick_name(edit @rng)
  copy_name = names.last_items(2)[@rng.below(2)]
  cells = parts.flat_map(cells_of)
  step = Step.all[@rng.below(Step.all.size)]
  if step == :supersede { @compare_superseding(name, other) }
  if step == :read { @compare_read(name) }
  if step == :save { @compare_images([name, other]) }
  if step == :load { @reload() }

  size = if @model.files.has(name) { @model.expand(name).size } else { 0 }
  offset = @rng.below(size + 2)
  count = @rng.below(size + 2 - offset)
  actual = refusal(() => match step {
    :create => @volume.create(name, parts)
    :write => @volume.write(name, parts)
    :replace => @volume.replace(name, offset, count, parts)
    :insert => @volume.insert(name, offset, parts)
    :append => @volume.append(name, parts)
    :erase => @volume.erase(name, offset, count)
    :exclude => @volume.exclude(name, other)
    :freeze => @volume.freeze(name, copy_name)
    :destroy => @volume.destroy(name)
    :supersede | :read | :load => _ = @volume.size(name)
    :save => _ = @volume.save_only([name, other])
  })

  expected = refusal(() => match step {
    :create => @model.create(name, cells)
    :write => @model.write(name, cells)
    :replace => @model.replace(name, offset, count, cells)
    :insert => @model.replace(name, offset, 0, cells)
    :append => @model.replace(name, size, 0, cells)
    :erase => @model.replace(name, offset, count, [])
    :exclude => @model.exclude(name, other)
    :freeze => @model.freeze(name, copy_name)
    :destroy => @model.destroy(name)
    :supersede | :read | :load => _ = @model.expand(name)
    :save => _ = @model.with_included([name, other])
  })

  @compare_refusals(actual, expected)
}

// Of several loops that are equally short and start with the same inclusion, any may be shown.
fn Trial.compare_refusals(self, actual: Problem?, expected: Problem?) {
  if actual is some(:would_loop(shown)) and expected is some(:would_loop(shortest)) {
    expect shown.size == shortest.size and shown[..2] == shortest[..2]
    expect shown.last() == shortest.last()
    for i in 2..shown.size { expect @model.files[shown[i - 1]].has(:include(shown[i])) }
  } else {
    expect actual == expected
  }
}

// Of several loops that are equally short, any may be shown.
fn Trial.compare_superseding(edit self, old_name: Str, new_name: Str) {
  var changed = List<Text>(), expected_names = List<Text>()
  actual = refusal(() => { changed = @volume.supersede(old_name, new_name) })
  expected = refusal(() => { expected_names = @model.supersede(old_name, new_name) })
  expect changed == expected_names
  if actual is some(:would_loop(shown)) and expected is some(:would_loop(shortest)) {
    expect shown.size == shortest.size and shown.first() == shown.last()
    expect @model.files[shown[0]].has(:include(old_name)) and shown[1] == new_name
    for i in 2..shown.size { expect @model.files[shown[i - 1]].has(:include(shown[i])) }
  } else {
    expect actual == expected
  }
}

fn Trial.compare_read(edit self, name: Str) {
  if not @model.files.has(name) { return }
  expanded = @model.expand(name)
  (offset, count) = (@rng.below(expanded.size + 2), @rng.below(expanded.size + 2))
  expected = expanded[min(offset, expanded.size)..].first_items(count)
  before = @volume.bytes_read()
  expect @volume.read(name, offset, count) == expected
  expect @volume.bytes_read() - before == expected.size
  expect @volume.size(name) == expanded.size
  inclusions = @volume.inclusions(name).map(found => (found.name, found.offset, found.size))
  expect inclusions == @model.inclusions(name)

  var buffer = List.filled(count, u8(0))
  filled = @volume.read_into(name, offset, edit buffer)
  expect buffer[..filled] == expected
}

fn Trial.compare_images(edit self, chosen: [Text]) {
  expect @volume.save() == plain_image(@model, @model.files.keys().sorted())
  found = chosen.filter(name => @model.files.has(name))
  expect @volume.save_only(found) == plain_image(@model, @model.with_included(found))
}

// Goes on with a volume that's loaded from the plain version's files, in any order.
fn Trial.reload(edit self) {
  var order = @model.files.keys()
  @rng.shuffle(edit order)
  image = @volume.save()
  @volume = Volume.load(plain_image(@model, order), @volume.capacity)
  expect @volume.bytes_read() == 0 and @volume.save() == image
}

fn Trial.compare_references(self) {
  expect @volume.list() == @model.files.keys().sorted()
  expect @volume.bytes_used() == @model.bytes_used()
  for name in @volume.list() {
    expect @volume.included_by(name) == @model.included_by(name)
    expect @volume.where_used(name) == @model.where_used(name)
  }
}

fn pick_name(edit rng: random.Rng) -> Str { names[rng.below(names.size)] }

fn pick_part(edit rng: random.Rng, prose: [u8], longest: Size) -> Part {
  if rng.chance(0.4) { return :include(pick_name(edit rng)) }
  :bytes(prose[rng.below(prose.size - longest)..].first_items(rng.below(longest + 1)))
}

fn cells_of(part: Part) -> List<Cell> {
  match part {
    :bytes(bytes) => bytes.map(byte => Cell.byte(byte))
    :include(name) => [:include(name)]
  }
}
