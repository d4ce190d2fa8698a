type Step = Int where 1 <= it <= 20
type Count = Int where 0 <= it <= 500

test "a material's supply covers just the weights that the stations can supply" (
  stocks: [(Step, Count); 3],
) {
  var stations = Stations.new()
  for number, (precision, count) in stocks {
    stations.register(Station { name: "s{number}", kind: :hand, precision }, ConnectionId(number))
    stations.set_stock("s{number}", "rose", count)
  }

  supply = stations.supply_of("rose")
  for weight in 0..=1_600 {
    expect supply.covers(weight, 2) == stations.can_supply("rose", weight, 2)
  }
}
