import ./grid { Layer }

fn is_joined(picture: [Str]) -> Bool {
  symbols = Layer { rows: picture.map(line => line.char_list()) }
  is_connected(symbols.cells_where((_, symbol) => symbol == 'a'))
}

test "cells are joined by their sides, and not by their corners" {
  expect is_joined(["."]) and is_joined(["a"])
  expect is_joined(["a.a", "aaa"]) and is_joined(["aaa", "a.a", "aaa"])
  expect not is_joined(["a.", ".a"]) and not is_joined(["aa.aa"])
}
