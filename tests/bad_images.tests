// Images that were damaged on the way, or that another tool wrote wrongly.

import inlay { Volume }
import ./layout { Entry, entry, header, image_of, number, with_check_value }
import ./samples { shelf }

fn expect_damaged(image: [u8]) {
  expect Volume.load(image, capacity: 100) fails :damaged
  expect Volume.load(image, capacity: 0) fails :damaged
}

test "an image that's cut short, added to or changed in any one byte is damaged" {
  var volume = shelf()
  var image = volume.save()
  for size in 0..image.size { expect_damaged(image[..size]) }
  expect_damaged(image + [0])
  for at in 0..image.size {
    right = image[at]
    for flipped in 1..=255 {
      image[at] = right ^ u8(flipped)
      expect_damaged(image)
    }

    image[at] = right
  }
}

test "an unknown version or signature is damaged" {
  expect Volume.load(with_check_value(header(0, version: 1)), capacity: 0).list().is_empty()
  expect_damaged(with_check_value(header(0, version: each(0, 2, 257, u64.max_value()))))
  expect_damaged(with_check_value(concat(["inlayvol", number(1), number(0)])))
}

test "a file that breaks the layout is damaged, even beside a loop" {
  bad = each(
    entry("b", "x", [(0, 0)], kind: 1),
    entry("b", kind: 2),
    entry("b", "x", [(2, 0)]),
    entry("b", "x", [(1, 0), (0, 0)]),
    entry("b", "x", [(0, 2)]),
    entry("b", "x", [(0, 1 << 32)]),
    entry("a"),
    Entry { name: [0xff] },
  )
  expect_damaged(image_of([each(entry("a"), entry("a", "", [(0, 0)])), bad]))
}

test "a short image that states a huge length or count is damaged, at once" {
  huge = number(each(u64.max_value(), 1 << 63, (1 << 63) - 1, 1 << 47, 1 << 32))
  named = concat([header(1), number(1), "a", [0]])
  expect_damaged(with_check_value(concat([header(0)[..16], huge])))
  expect_damaged(with_check_value(concat([header(1), huge])))
  expect_damaged(with_check_value(concat([named, huge])))
  expect_damaged(with_check_value(concat([named, number(0), huge])))
  expect_damaged(with_check_value(concat([named, number(0), number(1), huge, number(0)])))
  expect_damaged(with_check_value(concat([named, number(0), number(1), number(0), huge])))
}

test "a loop is shown, even if the files don't fit" {
  capacity = each(0, 100)
  pair = image_of([entry("a", "x", [(1, 1)]), entry("b", "", [(0, 0)])])
  expect Volume.load(pair, capacity) fails :would_loop(["a", "b", "a"])
  expect Volume.load(image_of([entry("a", "x", [(0, 0)])]), capacity) fails :would_loop(["a", "a"])
}

test "the loop shown leaves out the files that only lead into it or out of it" {
  image = image_of([
    entry("top", "", [(0, 1)]),
    entry("a", "", [(0, 3), (0, 2)]),
    entry("b", "", [(0, 3), (0, 1)]),
    entry("notice"),
  ])
  expect Volume.load(image, capacity: 0) fails :would_loop(["a", "b", "a"])
}
