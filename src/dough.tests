test "each reroll is tougher than the last" {
  var dough = rolled(Dough {}, 48), textures = List<Texture>()
  for _ in 0..5 {
    textures.push(texture_of(dough.toughness))
    dough = rolled(dough, 0)
  }

  expect textures == [:melting, :chewy, :tough, :tough, :tough]
  expect dough == Dough { squares: 48, toughness: 50 }
}

test "a blend shares out the toughness by weight" {
  expect rolled(Dough { squares: 16 }, 48) == Dough { squares: 64, toughness: 3 }
  expect rolled(Dough { squares: 32, toughness: 10 }, 32) == Dough { squares: 64, toughness: 10 }
}

test "one scrap leaves a trace in a whole sheet" {
  expect rolled(Dough { squares: 1 }, 63).toughness == 1
}

test "an empty bowl passes on no toughness" {
  empty = Dough { squares: 0, toughness: 40 }
  expect rolled(empty, 48).toughness == 0
  expect empty.blended(Dough { squares: 5, toughness: 2 }) == Dough { squares: 5, toughness: 2 }
}

expect Dough { squares: 9, toughness: 10 }.after_a_night() == Dough { squares: 9, toughness: 13 }

expect [2, 3, 9, 10, 19, 20].map(toughness => texture_of(toughness))
  == [:melting, :tender, :tender, :chewy, :chewy, :tough]
