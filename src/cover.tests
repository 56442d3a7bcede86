// Each row is a length in seconds, and an x for each refusal that the window can explain.
fn search(rows: [(Int, Str)], most: LimitCount) -> Text {
  reaches = rows.map(((seconds, marks)) => {
    Reach { length: seconds * 1s, explains: marks.bytes.map(mark => mark == 'x') }
  })

  "{smallest_covers(reaches, reaches[0].explains.size, most)}"
}

test "with no refusals, each window is a cover by itself" {
  expect search([(1, ""), (2, "")], 3) == "[[0], [1]]"
}

test "only the covers with the fewest windows are given" {
  expect search([(1, "x-"), (2, "-x"), (3, "xx")], 3) == "[[2]]"
  expect search([(1, "x--"), (2, "-x-"), (3, "--x"), (4, "-xx")], 3) == "[[0, 3]]"
}

test "each cover is given once, with its shortest window first" {
  expect search([(60, "-x"), (1, "x-"), (10, "-x")], 2) == "[[1, 0], [1, 2]]"
}

test "windows of the same length aren't combined" {
  expect search([(1, "x-"), (1, "-x")], 3) == "[]"
}

test "no cover has more windows than are allowed" {
  (most, found) = each((1, "[]"), (2, "[]"), (3, "[[0, 1, 2]]"))
  expect search([(1, "x--"), (2, "-x-"), (3, "--x")], most) == found
}
