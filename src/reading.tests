// Reads a page back, to test what's on the paper and not what was meant to be.

// The text between each `before` and the `after` that follows it.
pub fn each_between(text: Str, before: Str, after: Str) -> List<Text> {
  pieces = text.split_text(before).list()
  pieces[1..].map(piece => "{piece.cut_text(after).0}")
}

pub fn numbers(text: Str) -> List<Int> {
  separators = ascii_set(" MHVz")
  text.split_in(separators).filter_map(word => word.to_int())
}

pub data Block { left: Int, top: Int, right: Int, bottom: Int }

// The walls and pillars.
pub fn blocks(page: Str) -> List<Block> {
  [path] = each_between(page, `<path class="solid" d="`, `"`) else panic("expected one house")
  numbers(path).chunks(5).map(n => Block { left: n[0], top: n[1], right: n[2], bottom: n[3] })
}
