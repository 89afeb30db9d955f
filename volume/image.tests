import /tests/layout { entry, image_of, with_check_value }

fn sample() -> List<u8> {
  image_of([entry("é", "xy", [(0, 1), (0, 1), (2, 2)]), entry(""), entry("c", "z", kind: 1)])
}

test "an image's files are read back" {
  anchors: List<Anchor> = [
    Anchor { offset: 0, target: 1 },
    Anchor { offset: 0, target: 1 },
    Anchor { offset: 2, target: 2 },
  ]
  files: List<SavedFile> = [
    SavedFile { name: "é", is_frozen: false, bytes: "xy".bytes, anchors },
    SavedFile { name: "", is_frozen: false, bytes: [], anchors: [] },
    SavedFile { name: "c", is_frozen: true, bytes: "z".bytes, anchors: [] },
  ]
  expect decode(sample()) == files
}

// The check value would hide the other checks, so it's made right again.
test "a changed image is refused, unless it's just what some other files would be written as" {
  image = sample()
  for at in 0..image.size - 4 {
    for byte in [u8(0), 1, 2, 3, 0x7f, 0xff] {
      var body = copy image[..image.size - 4]
      body[at] = byte
      changed = with_check_value(body)
      if decode(changed) is some(files) { expect encode(files) == changed }
    }

    expect decode(with_check_value(image[..at])) is none
  }

  expect decode(with_check_value(image[..image.size - 4] + [0])) is none
}
