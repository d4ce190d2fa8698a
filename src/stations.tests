import ./lab { Lab }

test "each station has its own stock, which it keeps when it registers again" {
  var lab = Lab(["MATERIAL rose", "MATERIAL musk", "STATION m1 machine 10"])
  expect lab.send("STATION m10 hand 1", on: 1) == "OK"
  expect lab.send("STOCK rose 7", on: 1) == "OK"
  for line in ["STOCK rose 500", "STOCK musk 90", "STATION m1 machine 5"] {
    expect lab.send(line) == "OK"
  }

  expect lab.send("INVENTORY m1") == "OK 2\nmusk 90\nrose 500"
  expect lab.send("STOCK musk 0") == "OK"
  expect lab.send("INVENTORY m1") == "OK 1\nrose 500"
  expect lab.send("INVENTORY m2") == "ERR missing m2"
  expect lab.send("STOCK iris 5") == "ERR missing iris"
  expect lab.send("STOCK rose 1000000001") == "ERR bad weight"
  expect lab.send("STATION m2 robot 1") == "ERR bad kind"
  expect lab.send("STATION m2 hand 0") == "ERR bad weight"
}

test "a connection speaks for one station, until another connection registers it" {
  var lab = Lab(["MATERIAL rose"])
  expect lab.send("STOCK rose 5") == "ERR unregistered"
  for line in ["STATION a hand 1", "STATION b hand 1", "STOCK rose 5"] {
    expect lab.send(line) == "OK"
  }

  expect lab.send("INVENTORY a") == "OK 0"
  expect lab.send("STATION b hand 1", on: 1) == "OK"
  expect lab.send("STOCK rose 6") == "ERR unregistered"
  expect lab.send("INVENTORY b") == "OK 1\nrose 5"
}

test "there can be a thousand stations, and then only those can register" {
  var lab = Lab([])
  for number in 0..1_000 { expect lab.send("STATION s{number} hand 1") == "OK" }

  expect lab.send("STATION extra hand 1") == "ERR full stations"
  expect lab.send("STATION s0 machine 5") == "OK"
}

// ## Supply

type Precision = Int where 1 <= it <= 20
type Count = Int where 0 <= it <= 500

// The slow model, at 2%: each station that's precise enough pours for as long as it can.
fn could_be_poured(stocks: [(Precision, Count)], target: Int) -> Bool {
  var poured = 0
  for (precision, count) in stocks {
    var left = Int(count)
    while precision * 100 <= target * 2 and left >= precision {
      left -= precision
      poured += precision
    }
  }

  poured > 0 and poured * 100 >= target * 98
}

test "with or without a cache, the stations can supply just the weights that they could pour" (
  stocks: [(Precision, Count); 3],
) {
  var stations = Stations.new()
  for number, (precision, count) in stocks {
    stations.register(Station { name: "s{number}", kind: :hand, precision }, ConnectionId(number))
    stations.set_stock("s{number}", "rose", count)
  }

  var cache = StockCache(stations)
  for weight in 0..=1_600 {
    expected = could_be_poured(stocks, weight)
    expect stations.can_supply("rose", weight, 2) == expected
    expect cache.can_supply("rose", weight, 2) == expected
    expect not cache.can_supply("musk", weight, 2)
  }
}
