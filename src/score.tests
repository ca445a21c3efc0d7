import ./fixtures { sample_family, sample_story }

fn ending_for(players: [(Name, Player)]) -> Ending {
  Ending(sample_family, sample_story, Map.of_pairs(players), [])
}

test "a share earns 2, a close bid 4 and a right bid 10" {
  ending = ending_for([
    ("absent", Player { shares: 1 }),
    ("chatty", Player { shares: 4, bid: 40 }),
    ("close", Player { bid: 9 }),
    ("right", Player { bid: 15 }),
  ])
  expect ending.scores.map(score => "{score.name} {score.points}")
    == ["right 10", "chatty 8", "close 4", "absent 2"]
  expect ending.winners() == ["right"]
}

test "the real catch ties with any other right bid" {
  ending = ending_for([("ann", Player { bid: 12 }), ("bob", Player { bid: 15 })])
  expect ending.winners() == ["ann", "bob"]
}

test "nobody wins with no points" { expect ending_for([("ann", Player {})]).winners().is_empty() }
