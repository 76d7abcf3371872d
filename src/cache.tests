import ./tally { Facts }

// A top with a subfolder for each of these link counts, named by its position.
fn top_with(links: [Int]) -> Node {
  var top = Node.top()
  top.fill(Reading {
    tally: Tally { files: 1 },
    subfolders: List.filled_by(links.size, index => Subfolder {
      name: copy "{index}".bytes,
      facts: Facts { kind: :folder, size: 4096, blocks: 8, links: links[index] },
    }),
  })

  top
}

test "a child is drawn as often as its odds say, and a big hint raises them" {
  top = top_with([2, 2, 100])
  var rng = random.new(1), draws = Map<Int, Int>(), odds_of = Map<Int, F64>()
  for _ in 0..10_000 {
    (index, odds) = top.draw_child(edit rng)
    draws.increment(index)
    odds_of[index] = odds
  }

  for index, odds in odds_of { expect (F64(draws[index]) / 10_000.0 - odds).abs() < 0.015 }
  expect odds_of.size == 3 and odds_of[2] > 0.75
}

test "whatever the hints, each child gets at least a quarter of an even chance" (links: List<Int>) {
  contents = top_with(links).contents else panic("it was filled")
  weights = contents.weights()
  expect weights.all(weight => weight / weights.sum() >= 0.2499 / F64(links.size))
}

test "a finished child is counted, and never drawn again" {
  var top = top_with([2, 2, 2]), rng = random.new(1)
  for finished in 0..3 {
    expect top.counted().files == 1 + 10 * finished and not top.is_finished()
    (index, _) = top.draw_child(edit rng)
    var child = top.take_child(index)
    child.fill(Reading { tally: Tally { files: 10 } })
    top.put_back(index, child)
  }

  expect top.is_finished() and top.counted().files == 31 and not top.has_children()
}

test "an abandoned node keeps what it had counted" {
  var top = top_with([2, 2])
  top.abandon(Tally { gaps: 1 })
  expect top.is_finished() and top.counted() == Tally { files: 1, gaps: 1 }
}
