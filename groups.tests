fn partners_after(conflicts: [List<Int>], limit: Size = 4) -> Partners<Int> {
  var partners = Partners<Int>.new()
  for others in conflicts { partners.add(Set.of(others), quiet: Set(), limit: limit) }
  partners
}

test "a usual partner was in at least three conflicts, and in more than half" {
  expect partners_after([[1], [1]]).usual().is_empty()
  expect partners_after([[1], [1, 2], [1]]).usual() == [1]
  expect partners_after([[1], [1], [1], [], []]).usual() == [1]
  expect partners_after([[1], [1], [1], [], [], []]).usual().is_empty()
}

test "a steady partner keeps its place among passing ones" {
  partners = partners_after(List.filled_by(100, n => [1000 + n, 2000 + n, 3000 + n, 7]))
  expect partners.usual() == [7] and partners.size() == 4
}

test "new partners take over from old ones, even when there's no spare room" {
  before = List<List<Int>>.filled(100, [1, 2])
  after = List<List<Int>>.filled(100, [3, 4])
  expect partners_after(before + after, limit: 2).usual() == [3, 4]
}

test "groups follow chains of links, but not through a key that wasn't asked about" {
  expect connect([1, 5, 3, 2, 7, 1], key => [key - 1, key + 1]) == [[1, 2, 3], [5], [7]]
}
