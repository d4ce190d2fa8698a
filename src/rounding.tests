const shares: List<(Name, FineWeight)> = [("a", 10.2), ("b", 20.7), ("c", 30), ("d", 39.1)]

fn rounded(is_wanted: fn(Name, Int) -> Bool) -> List<Int> {
  round(shares, 100, is_wanted).sorted().map(it => Int(it.1))
}

test "a spare milligram goes to the largest remainder, unless a share is only wanted one way" {
  expect rounded((_, _) => true) == [10, 21, 30, 39]
  expect rounded((_, _) => false) == [10, 21, 30, 39]
  expect rounded((_, weight) => weight != 39) == [10, 20, 30, 40]
  expect rounded((_, weight) => weight != 21) == [11, 20, 30, 39]
  expect rounded((_, weight) => weight != 10 and weight != 39) == [11, 20, 30, 39]
}

test "a whole share is never moved" {
  expect rounded((_, weight) => weight != 30) == [10, 21, 30, 39]
}

test "shares that are a millionth out still round to the total" {
  almost: List<(Name, FineWeight)> = [("a", each(9.999999, 10.000001)), ("b", 20)]
  expect round(almost, 30, (_, _) => true).sorted() == [("a", 10), ("b", 20)]
}
