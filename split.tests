fn within(tolerance: Int, answers: [Int]) -> Split {
  Split.new(answers.size, (a, b) => (answers[a] - answers[b]).abs() <= tolerance)
}

test "equal answers share a camp" {
  expect within(0, [7, 7, 7]).camps() == [[0, 1, 2]]
  expect within(0, [7, 8, 7]).camps() == [[0, 2], [1]]
  expect within(0, [7, 8, 9]).camps() == [[0], [1], [2]]
  expect within(0, [7, 7, 7]).is_unanimous() and not within(0, [7, 8, 7]).is_unanimous()
}

test "a chain of near misses isn't agreement, whichever version is in the middle" {
  expect within(1, [1, 2, 3]).camps() == [[0, 1], [1, 2]]
  expect within(1, [2, 1, 3]).camps() == [[0, 1], [0, 2]]
  expect not within(1, [2, 1, 3]).is_unanimous()
}

test "a match that only holds one way round isn't agreement" {
  expect Split.new(2, (a, b) => a < b).camps() == [[0], [1]]
  expect Split.new(2, (a, b) => a > b).camps() == [[0], [1]]
}

test "an answer that doesn't even match itself still has a camp" {
  expect Split.new(2, (_, _) => false).camps() == [[0], [1]]
}

test "the camps say who agrees, for every split of five versions" {
  for pairs in 0..1024 {
    // Each bit stands for one pair.
    split = Split.new(5, (a, b) => a < b or ((pairs >> (a * (a - 1) / 2 + b)) & 1) == 1)
    camps = split.camps()
    for a in 0..5 {
      for b in 0..5 {
        expect split.agree(a, b) == camps.any(camp => camp.has(a) and camp.has(b))
      }
    }

    for i, camp in camps {
      for j, other in camps { expect i == j or not camp.all(version => other.has(version)) }
    }
  }
}
