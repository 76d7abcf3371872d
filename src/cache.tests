import ./reading { Reading, Subfolder }
import ./tally { Facts }

// A subfolder for each of these link counts, named by its position.
fn listing_with(links: [Int]) -> Listing {
  Listing.of_reading(Reading {
    subfolders: List.filled_by(links.size, index => Subfolder {
      name: copy "{index}".bytes,
      facts: Facts { kind: :folder, size: 4096, blocks: 8, links: links[index] },
    }),
  })
}

// Returns a cache whose top has one file and those subfolders, and the top's node.
fn top_with(links: [Int]) -> (Cache, u32) {
  var cache = Cache.new()
  top = cache.fill(cache.first_unread(1)[0], [0.0, 0.0, 1.0], listing_with(links))
  _ = cache.tidy()
  (cache, top)
}

fn Cache.files(self) -> F64 { @nodes[root].counted[2] }

fn Cache.unread_folders_in(self, branch: u32?) -> List<Text> {
  var paths = List<Text>()
  @each_unread_name_in(branch, (path, is_folder) => {
    if is_folder { paths.push(path.utf8_lossy()) }
  })

  paths
}

test "a child is drawn as often as its odds say, and a big hint raises them" {
  (cache, _) = top_with([2, 2, 100])
  at_once = each(1, 100)
  var rng = random.new(1), draws = Map<Int, Int>(), odds_of = Map<Int, F64>()
  for _ in 0..10_000 / at_once {
    for arrival in cache.descend(at_once, edit rng) {
      draws.get_or_insert(arrival.spot.position, 0) += arrival.descents
      odds_of[arrival.spot.position] = arrival.odds.by_level[0]
    }
  }

  for index, odds in odds_of { expect (F64(draws[index]) / 10_000.0 - odds).abs() < 0.015 }
  expect odds_of.size == 3 and odds_of[2] > 0.75
}

test "whatever the hints, each child gets at least a quarter of an even chance" (links: List<Int>) {
  weights = listing.weights(listing_with(links).first_guesses())
  expect weights.all(weight => weight / weights.sum() >= 0.2499 / F64(links.size))
}

test "a finished child is counted, and never drawn again" {
  var cache = top_with([2, 2, 2]).0, rng = random.new(1)
  for finished in 0..3 {
    expect cache.files() == F64(1 + 10 * finished) and not cache.is_finished()
    branch = cache.fill(cache.descend(1, edit rng)[0].spot, [0.0, 0.0, 4.0], listing_with([2]))
    _ = cache.fill(Spot { node: branch, position: 0 }, [0.0, 0.0, 6.0], Listing {})
    expect cache.tidy() == [branch]
  }

  expect cache.is_finished() and cache.files() == 31.0 and cache.memory == 0
}

test "an abandoned node keeps what it had counted, and says which branches it cut short" {
  (planted, top) = top_with([2, 2])
  var cache = copy planted
  branch = cache.fill(Spot { node: top, position: 1 }, [0.0, 0.0, 10.0], listing_with([2]))
  read_just_now = cache.fill(Spot { node: top, position: 0 }, [0.0; 3], listing_with([2]))
  _ = cache.fill(Spot { node: read_just_now, position: 0 }, [0.0; 3], Listing {})
  expect cache.abandon(branch, 0) == Abandoned { folder: top, cut_short: Set.of([branch]) }
  expect cache.abandon(branch, 1) is none
  expect cache.tidy().sorted() == [branch, read_just_now]
    and cache.is_finished()
    and cache.files() == 11.0
}

test "unread parts come depth first, each with its path" {
  (planted, top) = top_with([2, 2, 2])
  var cache = copy planted
  branch = cache.fill(Spot { node: top, position: 1 }, [0.0; 3], listing_with([2, 2]))
  _ = cache.fill(Spot { node: branch, position: 0 }, [0.0; 3], listing_with([2]))
  _ = cache.tidy()
  paths = cache.first_unread(9).map(spot => concat([cache.path(spot.node), ":", cache.name(spot)]))
  expect paths.map(path => path.utf8_lossy()) == [":0", "1/0:0", "1:1", ":2"]
  expect cache.first_unread(2).size == 2 and cache.unread_folders_in(none) == ["0", "2"]
  expect cache.unread_folders_in(branch) == ["1/1"]
}
