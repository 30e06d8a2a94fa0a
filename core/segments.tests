expect shares(10, [600, 300, 100]) == [5, 3, 2]
expect shares(10, [1, 9999, 0]) == [1, 9, 0]
expect shares(10, [2, 3]) == [2, 3]
expect shares(2, [1, 1, 98]) == [0, 0, 2]

test "every place is given out, in proportion, and a rare segment isn't left out" (
  places: u16,
  sizes: List<u32>,
) {
  given = shares(places, sizes)
  total = sizes.sum(size => Int(size))
  occupied = sizes.count(size => size > 0)
  expect given.size == sizes.size and given.sum() == min(Int(places), total)
  for at, size in sizes {
    expect 0 <= given[at] <= size
    if size == 0 { continue }
    if places >= occupied { expect given[at] >= 1 }
    expect (given[at] - given.sum() * size / total).abs() <= occupied
  }
}
