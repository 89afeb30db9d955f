// Why a volume refuses a call.

pub type Problem =
  | not_found(Text)
  | already_exists(Text)
  // Each of these files would include the next. The first and last are the same file, which in a
  // change is the one being changed.
  | would_loop(List<Text>)
  // The file can't be destroyed, since these files include it directly.
  | in_use(List<Text>)
  // An edit starts or ends in the middle of an inclusion of this file.
  | inside_inclusion(Text)
  // An edit reaches beyond the end of a file, which has this size.
  | past_end(Int)
  // The disk would need this many more bytes of capacity.
  | full(Int)
  // This file's expanded size doesn't fit in an Int. Files that each include the one before twice
  // can get there with a single stored byte.
  | too_large(Text)
  // This file is a frozen copy, which can't be changed.
  | frozen(Text)
  // The bytes to load aren't an image, by the layout in README.md.
  | damaged

pub Problem is Shown {
  fn text(self) -> Text {
    match self {
      :not_found(name) => "there's no file named {name}"
      :already_exists(name) => "there's already a file named {name}"
      :would_loop(names) => "that would create a loop: {names.join(" -> ")}"
      :in_use(users) => "the file is still included by {users.join(", ")}"
      :inside_inclusion(name) => "that text is included from {name}, and has to be edited there"
      :past_end(size) => "the file ends after {size.with_noun("byte", "bytes")}"
      :full(missing) => "the volume is {missing.with_noun("byte", "bytes")} short of space"
      :too_large(name) => "{name} would expand to 2^63 bytes or more"
      :frozen(name) => "{name} is a frozen copy, and can't be changed"
      :damaged => "the image is damaged, or has an unknown version"
    }
  }
}
