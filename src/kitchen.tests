import ./shapes { Spot }

// Has one square cut near the middle of a fresh sheet, and 44 scraps.
fn after_one_cookie() -> Kitchen {
  var kitchen = Kitchen()
  kitchen.mix()
  kitchen.roll(0, 48, seed: 1)
  kitchen.stamp(Cut(:square, :up, Spot { column: 3, row: 3 }))
  kitchen.bake()
  kitchen
}

test "baking splits a sheet into cookies and scraps" {
  kitchen = after_one_cookie()
  expect kitchen.rack == [Cookie { shape: :square, squares: 4, toughness: 0 }]
  expect kitchen.bowl == Dough { squares: 44 }
}

test "scraps remember their handling overnight" {
  var kitchen = after_one_cookie()
  kitchen.roll(44, 0, seed: 2)
  kitchen.bake()
  kitchen.rest_overnight()
  expect kitchen.bowl == Dough { squares: 44, toughness: 13 }
  kitchen.roll(44, 0, seed: 3)
  expect kitchen.board?.toughness == 23
}

test "a roll needs a free board and enough dough" {
  var kitchen = after_one_cookie()
  expect kitchen.roll(45, 0, seed: 2) fails Refusal.too_few_scraps
  expect kitchen.roll(0, 4, seed: 2) fails Refusal.too_few_fresh
  kitchen.mix()
  expect kitchen.roll(3, 0, seed: 2) fails Refusal.sheet_size
  expect kitchen.roll(17, 48, seed: 2) fails Refusal.sheet_size
  kitchen.roll(16, 48, seed: 2)
  expect kitchen.roll(4, 0, seed: 2) fails Refusal.board_in_use
  expect kitchen.lift(none) fails sheet.Refusal.no_such_cut
}

test "dough that's left on market day goes in the trash" {
  var kitchen = after_one_cookie()
  kitchen.mix()
  expect kitchen.pack_for_market().size == 1
  expect (kitchen.mixed, kitchen.marketed, kitchen.trashed) == (96, 4, 92)
}

test "a cookie is as tough in the morning as when it was baked" {
  var kitchen = after_one_cookie()
  kitchen.roll(44, 0, seed: 2)
  kitchen.stamp(Cut(:square, :up, Spot { column: 3, row: 3 }))
  kitchen.bake()
  kitchen.rest_overnight()
  expect kitchen.pack_for_market().map(cookie => Int(cookie.toughness)) == [0, 10]
}
