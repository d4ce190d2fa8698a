import ./lab { Lab }

test "blends and dilutions are defined from earlier materials" {
  var lab = Lab(["MATERIAL musk", "MATERIAL rose", "MATERIAL dpg"])
  expect lab.send("DILUTION musk-2.5 musk 2.5 dpg") == "OK"
  expect lab.send("BLEND base rose 7 musk-2.5 3") == "OK"
  expect lab.send("SHOW musk-2.5") == "OK 2\nmusk 1\ndpg 39"
  expect lab.send("SHOW base") == "OK 2\nrose 7\nmusk-2.5 3"
}

test "a definition can be repeated but not changed, so a blend can't contain itself" {
  var lab = Lab(["MATERIAL rose", "BLEND base rose 1"])
  expect lab.send("BLEND base rose 1") == "OK"
  expect lab.send("BLEND rose base 1") == "ERR exists rose"
  expect lab.send("BLEND loop rose 1 loop 1") == "ERR missing loop"
}

test "a malformed definition is told what's wrong" {
  var lab = Lab(["MATERIAL a", "MATERIAL b"])
  for (line, reply) in [
    ("BLEND x", "ERR args"),
    ("BLEND x a 1 b", "ERR args"),
    ("BLEND x a 0", "ERR bad parts"),
    ("BLEND x a -1", "ERR bad parts"),
    ("BLEND x a 99999999999999999999", "ERR bad parts"),
    ("DILUTION x a 0 b", "ERR bad strength"),
    ("DILUTION x a 100 b", "ERR bad strength"),
    ("DILUTION x a 0.00001 b", "ERR bad strength"),
    ("DILUTION x a 10 c", "ERR missing c"),
  ] {
    expect lab.send(line) == reply
  }

  expect lab.send("BLEND x{" a 1".repeat(250)}") == "OK"
  expect lab.send("BLEND y{" a 1".repeat(251)}") == "ERR full ingredients"
}
