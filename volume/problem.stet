// Why a volume refuses a call.

pub type Problem =
  | not_found(Text)
  | already_exists(Text)
  // The disk would need this many more bytes of capacity.
  | full(Int)

pub Problem is Shown {
  fn text(self) -> Text {
    match self {
      :not_found(name) => "there's no file named {name}"
      :already_exists(name) => "there's already a file named {name}"
      :full(missing) => "the volume is {missing.with_noun("byte", "bytes")} short of space"
    }
  }
}
