// The bytes that a volume is saved as. README.md gives their layout.

part proofs/image

import crc
import ./contents { Cell, byte_cells, is_plain, own_size }
import ./file_id { FileId }

const signature = "INLAYVOL"
const version = 1

// An inclusion, which comes after this many of its file's own bytes. Its target is a position in
// the image's list of files.
pub data Anchor { offset: Size, target: FileId }

// A file as an image holds it. Its runs are gone, since they would tell how it was edited.
pub data SavedFile { name: Text, is_frozen: Bool, bytes: List<u8>, anchors: List<Anchor> }

pub fn encode(files: [SavedFile]) -> List<u8> {
  claim result == encoding(files)

  var image = List<u8>()
  image.extend(signature)
  image.put_le64(version)
  image.put_le64(u64(files.size))
  for at, file in files {
    invariant image
      == header() + number_bytes(files.size) + files[..at].flat_map(each => each.encoding())

    put_file(edit image, file)
  }

  image.put_le32(crc.crc32(0, image))
  image
}

fn put_file(edit image: List<u8>, file: SavedFile) {
  claim image == old image + file.encoding()

  put_sized(edit image, file.name)
  image.push(if file.is_frozen { 1 } else { 0 })
  put_sized(edit image, file.bytes)
  image.put_le64(u64(file.anchors.size))
  spec before = image
  for at, anchor in file.anchors {
    invariant image == before + file.anchors[..at].flat_map(each => each.encoding())

    image.put_le64(u64(anchor.offset))
    image.put_le64(anchor.target)
  }
}

fn put_sized(edit image: List<u8>, bytes: [u8]) {
  claim image == old image + sized_bytes(bytes)

  image.put_le64(u64(bytes.size))
  image.extend(bytes)
}

// Returns an image's files, or none if it's damaged. It doesn't compare their names.
pub fn decode(image: [u8]) -> List<SavedFile>? {
  claim if result is some(files) { image == encoding(files) and are_sound(files) }
  claim every files: List<SavedFile> {
    if image == encoding(files) and are_sound(files) { result == files }
  }

  // The files say where they end, so a cut or an addition is noticed whatever the check value is.
  claim if result is some(found) {
    every files: List<SavedFile> {
      if (header() + file_list(files)).is_prefix_of(image[..image.size - 4]) { found == files }
    }
  }

  check_value = try image.le32(image.size - 4)
  body = image[..image.size - 4]
  if check_value != crc.crc32(0, body) { return none }

  var reader = Reader { rest: try body.strip_prefix(signature) }
  if reader.number() != version { return none }
  files = try reader.files()
  if reader.rest.is_empty() and files.all(file => file.is_sound(files.size)) { files } else { none }
}

// Whether a file's inclusions are allowed, in an image that has this many files.
fn SavedFile.is_sound(self, file_count: Size) -> Bool {
  claim result == @fits_among(file_count)

  var done = 0
  for at, anchor in @anchors {
    invariant done == (@anchors[..at].last()?.offset else 0) and are_inside(@anchors[..at], done)

    if anchor.offset < done or anchor.target >= file_count { return false }
    done = anchor.offset
  }

  done <= @bytes.size and (@anchors.is_empty() or not @is_frozen)
}

// Nothing is reserved for a count that's read, since it may be far more than the image holds.
type Reader { rest: [u8] }

fn Reader.files(edit self) -> List<SavedFile>? {
  claim if result is some(files) { old @rest == file_list(files) + @rest }
  claim every files: List<SavedFile> {
    if file_list(files).is_prefix_of(old @rest) { result == files }
  }

  count = try @number()
  var files = List<SavedFile>()
  for at in 0..count {
    invariant old @rest == number_bytes(count) + files.flat_map(file => file.encoding()) + @rest
    invariant every all: List<SavedFile> {
      if file_list(all).is_prefix_of(old @rest) { count == all.size and files == all[..at] }
    }

    prove every all: List<SavedFile> {
      if file_list(all).is_prefix_of(old @rest) { all[at].encoding().is_prefix_of(@rest) }
    }

    files.push(try @file())
  }

  files
}

fn Reader.file(edit self) -> SavedFile? {
  claim if result is some(file) { old @rest == file.encoding() + @rest }
  claim every file: SavedFile {
    if file.encoding().is_prefix_of(old @rest) { result == file }
  }

  name = try (try @sized()).into_text()
  is_frozen = try @flag()
  bytes = try @sized()
  SavedFile { name, is_frozen, bytes, anchors: try @anchors() }
}

fn Reader.anchors(edit self) -> List<Anchor>? {
  claim if result is some(anchors) { old @rest == anchor_list(anchors) + @rest }
  claim every anchors: List<Anchor> {
    if anchor_list(anchors).is_prefix_of(old @rest) { result == anchors }
  }

  count = try @number()
  var anchors = List<Anchor>()
  for at in 0..count {
    invariant old @rest
      == number_bytes(count) + anchors.flat_map(anchor => anchor.encoding()) + @rest
    invariant every all: List<Anchor> {
      if anchor_list(all).is_prefix_of(old @rest) { count == all.size and anchors == all[..at] }
    }

    prove every all: List<Anchor> {
      if anchor_list(all).is_prefix_of(old @rest) { all[at].encoding().is_prefix_of(@rest) }
    }

    anchors.push(try @anchor())
  }

  anchors
}

fn Reader.anchor(edit self) -> Anchor? {
  claim if result is some(anchor) { old @rest == anchor.encoding() + @rest }
  claim every anchor: Anchor {
    if anchor.encoding().is_prefix_of(old @rest) { result == anchor }
  }

  offset = try @number()
  Anchor { offset, target: try FileId.of(try @number()) }
}

fn Reader.sized(edit self) -> List<u8>? {
  claim if result is some(bytes) { old @rest == sized_bytes(bytes) + @rest }
  claim every bytes: List<u8> {
    if sized_bytes(bytes).is_prefix_of(old @rest) { result == bytes }
  }

  size = try @number()
  bytes = copy try @rest.slice(0, size)
  @rest = @rest[size..]
  bytes
}

fn Reader.flag(edit self) -> Bool? {
  byte = try @rest.first()
  @rest = @rest[1..]
  if byte <= 1 { byte == 1 } else { none }
}

// A number that's too large for a Size can't be right for any field.
fn Reader.number(edit self) -> Size? {
  claim if result is some(n) { old @rest == number_bytes(n) + @rest }
  claim every n: Size {
    if number_bytes(n).is_prefix_of(old @rest) { result == n }
  }

  number = try @rest.le64(0)
  @rest = @rest[8..]
  Size.of(number)
}

// The layout, as README.md gives it.
pub spec fn encoding(files: [SavedFile]) -> [u8] {
  body = header() + file_list(files)
  body + crc.crc32_of(0, body).le_bytes()[..]
}

spec fn header() -> [u8] { "INLAYVOL".bytes + number_bytes(1) }

spec fn file_list(files: [SavedFile]) -> [u8] {
  number_bytes(files.size) + files.flat_map(file => file.encoding())
}

spec fn SavedFile.encoding(self) -> [u8] {
  opaque

  kind: u8 = if @is_frozen { 1 } else { 0 }
  sized_bytes(@name.bytes) + [kind] + sized_bytes(@bytes) + anchor_list(@anchors)
}

spec fn anchor_list(anchors: [Anchor]) -> [u8] {
  number_bytes(anchors.size) + anchors.flat_map(anchor => anchor.encoding())
}

spec fn Anchor.encoding(self) -> [u8] { number_bytes(@offset) + number_bytes(@target) }

spec fn sized_bytes(bytes: [u8]) -> [u8] { number_bytes(bytes.size) + bytes }

spec fn number_bytes(n: Int) -> [u8] {
  opaque

  claim result.size == 8

  u64.wrap(n).le_bytes()[..]
}

pub spec fn are_sound(files: [SavedFile]) -> Bool {
  every file in files { file.fits_among(files.size) }
}

pub spec fn SavedFile.fits_among(self, file_count: Int) -> Bool {
  are_inside(@anchors, @bytes.size)
    and (every anchor in @anchors { anchor.target < file_count })
    and if @is_frozen { @anchors.size == 0 }
}

// Whether the anchors are in order, and none is past the end of this many bytes.
pub spec fn are_inside(anchors: [Anchor], size: Int) -> Bool {
  every at, anchor in anchors {
    anchor.offset <= size and every earlier in 0..at { anchors[earlier].offset <= anchor.offset }
  }
}

pub spec fn names_in(files: [SavedFile]) -> [Text] { files.map(file => file.name) }

pub spec fn sources_in(files: [SavedFile]) -> [[Cell]] { files.map(file => file.source()) }

pub spec fn own_bytes_in(files: [SavedFile]) -> Int { files.sum(file => file.bytes.size) }

pub spec fn have_distinct_names(files: [SavedFile]) -> Bool {
  every at, file in files {
    every earlier in 0..at { files[earlier].name != file.name }
  }
}

// Whether each of the named files includes the next, and the last is the first again.
pub spec fn have_loop(files: [SavedFile], shown: [Text]) -> Bool {
  shown.size >= 2
    and shown[0] == shown[shown.size - 1]
    and every i in 1..shown.size { have_inclusion(files, shown[i - 1], shown[i]) }
}

pub spec fn have_inclusion(files: [SavedFile], user: Str, name: Str) -> Bool {
  any file in files {
    file.name == user and any anchor in file.anchors {
      anchor.target < files.size and files[anchor.target].name == name
    }
  }
}

pub spec fn SavedFile.source(self) -> [Cell] { weave(@bytes, @anchors) }

// Own bytes, with an inclusion at each anchor.
pub spec fn weave(bytes: [u8], anchors: [Anchor]) -> [Cell] {
  decreases anchors.size

  last = anchors.last() else return byte_cells(bytes)
  offset = min(last.offset, bytes.size)
  weave(bytes[..offset], anchors[..anchors.size - 1])
    + [:inclusion(last.target)]
    + byte_cells(bytes[offset..])
}
