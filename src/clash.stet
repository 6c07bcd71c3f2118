// Finds two pages that can't both be in one site.
import ./page_path { PagePath }

// Whether the first path is the second or one of its folders, ignoring ASCII capitals.
pub spec fn covers(first: PagePath, second: PagePath) -> Bool {
  outer = first.text.bytes.lower_ascii()
  inner = second.text.bytes.lower_ascii()
  outer == inner or (outer + ['/']).is_prefix_of(inner)
}

// Returns the positions of two paths that clash, with the earlier one first.
pub fn find_clash(paths: [PagePath]) -> (Size, Size)? {
  claim if result is some((i, j)) {
    i < j < paths.size and (covers(paths[i], paths[j]) or covers(paths[j], paths[i]))
  } else {
    every i in 0..paths.size {
      every j in 0..paths.size { i == j or not covers(paths[i], paths[j]) }
    }
  }

  keys = paths.map(path => path.text.bytes.lower_ascii() + ['/'])
  (outer, inner) = try find_prefix(keys)
  (min(outer, inner), max(outer, inner))
}

// Returns the positions of a key and of another that begins with it.
fn find_prefix(keys: [List<u8>]) -> (Size, Size)? {
  claim if result is some((i, j)) {
    i != j and i < keys.size and j < keys.size and keys[i].is_prefix_of(keys[j])
  } else {
    every i in 0..keys.size {
      every j in 0..keys.size { i == j or not keys[i].is_prefix_of(keys[j]) }
    }
  }

  // Once they're sorted, all that begin with a key come directly after it.
  order = List.filled_by(keys.size, index => index).sorted_by(index => keys[index][..])
  for at in 1..order.size {
    if keys[order[at]].starts_with(keys[order[at - 1]]) { return (order[at - 1], order[at]) }
  }

  none
}
