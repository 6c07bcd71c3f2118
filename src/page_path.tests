// The pieces between bars are the plan's text and values, in turn.
fn path_of(pieces: Str) -> Text {
  var draft = PathDraft.new()
  {
    for index, piece in pieces.split('|').list() {
      if index % 2 == 0 { draft.add_text(piece) } else { draft.add_value(piece) }
    }

    draft.finish().text
  } catch e {
    e.message
  }
}

test "only the plan's own whitespace is dropped, and only at the ends" {
  expect path_of("\r\n\t posts/|fish & chips|.html \n") == "posts/fish & chips.html"
  expect path_of(" | a | b | c |\n") == " a  b  c "
  expect path_of("\u{a0}a\u{a0}") == "\u{a0}a\u{a0}"
}

test "a value stays within one part, and can't begin it with a dot" {
  expect path_of("a||b") == `a value in a path can't be empty, but this one is ""`
  expect path_of("|a/b") == `a value in a path can't have a /, but this one is "a/b"`
  for before in ["", " \n", "a/"] {
    expect path_of("{before}|.git")
      == `a value in a path can't begin a part with a dot, but this one is ".git"`
  }

  expect path_of(".well-known/a|.txt") == ".well-known/a.txt"
  expect path_of("|a||..") == "a.."
}

test "a path has only ordinary names" {
  for pieces in ["", " \n", "/a", "a/", "a//b", "|a|/ "] {
    expect path_of(pieces).starts_with("a path can't have an empty part")
  }

  for pieces in [".", "../a", "a/./b", "a/.|.|/b"] {
    expect path_of(pieces).starts_with("a path can't have . or .. as a part")
  }

  for pieces in ["a\nb", "|a\n", "|\ta", "|a\0", "a\u{1f}", "a\u{7f}"] {
    expect path_of(pieces).starts_with("a path can't have a control character")
  }

  expect path_of(`|a\b`) == `a path can't have a backslash, but this one is "a\\b"`
}

test "a part can have 255 bytes" {
  longest = "é".repeat(127) + "a"
  expect path_of("{longest}/|{longest}") == "{longest}/{longest}"
  expect path_of("a/|{longest}|b/c").starts_with("a path can't have a part of over 255 bytes")
}

test "no value changes which folder a page is in" (value: Text) {
  var draft = PathDraft.new()
  draft.add_text("posts/")
  path = {
    draft.add_value(value)
    draft.finish()
  } catch _ {
    return
  }

  expect path.text.split('/').list() == ["posts", value] and not value.starts_with(".")
}
