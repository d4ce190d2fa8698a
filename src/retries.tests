// Returns what's remembered after a try for each of these shares of rose-10, all rounded to 49 mg.
fn after_spoiling(shares: [FineWeight]) -> Spoiled {
  var spoiled = Spoiled()
  for share in shares {
    spoiled.add_try([("rose-10", 49)], Map.of_pairs([("rose-10", share)]))
  }

  spoiled
}

// The stations can supply anything from 50 mg up.
fn Spoiled.tries_out(self, purpose: Purpose, material: Name, share: FineWeight) -> Bool {
  @allows(purpose, material, share, weight => weight >= 50)
}

test "a first try goes by the nearest milligram" {
  purpose = each(Purpose.all)
  expect Spoiled().tries_out(purpose, "rose-10", 49.5)
  expect not Spoiled().tries_out(purpose, "rose-10", 49.499999)
}

test "a premix's spoiled share is ruled out, and after two, any other has to do either way" {
  once = after_spoiling([49.5])
  expect not once.tries_out(:keep_premixed, "rose-10", 49.5)
  expect once.tries_out(:keep_premixed, "rose-10", 49.6)

  twice = after_spoiling([49.5, 49.6])
  expect not twice.tries_out(:keep_premixed, "rose-10", 49.7)
  expect twice.tries_out(:keep_premixed, "rose-10", 50.1)
  expect twice.tries_out(:keep_premixed, "rose-1", 49.7)
}

test "a swap has to do either way once its material has been spoiled, or any two tries have" {
  once = after_spoiling([49.5])
  expect not once.tries_out(:swap, "rose-10", 49.6)
  expect once.tries_out(:swap, "rose-10", 50.1)
  expect once.tries_out(:swap, "rose-1", 49.6)

  twice = after_spoiling([49.5, 49.6])
  expect not twice.tries_out(:swap, "rose-1", 49.6)
  expect twice.tries_out(:swap, "rose-1", 50.1)
}
