type Precision = Int where 1 <= it <= 20
type Count = Int where 0 <= it <= 500

// The slow model, at 2%: each station that's precise enough pours for as long as it can.
fn could_be_poured(stocks: [(Precision, Count)], target: Int) -> Bool {
  var poured = 0
  for (precision, count) in stocks {
    var left = Int(count)
    while precision * 100 <= target * 2 and left >= precision {
      left -= precision
      poured += precision
    }
  }

  poured > 0 and poured * 100 >= target * 98
}

test "with or without a cache, the stations can supply just the weights that they could pour" (
  stocks: [(Precision, Count); 3],
) {
  var stations = Stations.new()
  for number, (precision, count) in stocks {
    stations.register(Station { name: "s{number}", kind: :hand, precision }, ConnectionId(number))
    stations.set_stock("s{number}", "rose", count)
  }

  var cache = StockCache(stations)
  for weight in 0..=1_600 {
    expected = could_be_poured(stocks, weight)
    expect stations.can_supply("rose", weight, 2) == expected
    expect cache.can_supply("rose", weight, 2) == expected
    expect not cache.can_supply("musk", weight, 2)
  }
}
