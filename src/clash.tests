fn clash_in(paths: [Str]) -> (Size, Size)? { find_clash(paths.map(path => PagePath.parse(path))) }

test "paths clash if they're the same or one is the other's folder, ignoring ASCII capitals" {
  expect clash_in([]) is none
  expect clash_in(["a", "ab", "a.html", "b/a", "b/b", "é", "É"]) is none
  expect clash_in(["a", "b", "A"]) == (0, 2)
  expect clash_in(["A/b/c", "z", "a"]) == (0, 2)

  // A dot sorts before a slash, so the paths themselves wouldn't be neighbors.
  expect clash_in(["a", "a.html", "a/b"]) == (0, 2)
}

fn have_same_first_parts(first: Str, second: Str) -> Bool {
  (left, right) = (first.split('/').list(), second.split('/').list())
  every i in 0..min(left.size, right.size) { left[i].equals_no_case_ascii(right[i]) }
}

test "every three paths clash just when some two of them do, part by part" {
  pool = ["a", "A", "a b", "a.b", "a0", "a/b", "A/B", "a/b.c", "a/b/c", "a/c", "b", "b/a"]
  for a in pool {
    for b in pool {
      for c in pool {
        expect (clash_in([a, b, c]) is not none)
          == (have_same_first_parts(a, b)
            or have_same_first_parts(a, c)
            or have_same_first_parts(b, c))
      }
    }
  }
}
