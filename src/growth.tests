test "a change is exact at the ends of the range" {
  expect change(0, Int.max_value()) == 9_223_372_036_854_775_807
  expect change(Int.max_value(), 0) == -9_223_372_036_854_775_807
}

test "symbols are ranked by growth and not by size, and only if they grew" {
  before: Map<Text, ByteCount> =
    Map.of_pairs([("large", 900), ("same", 5), ("shrunk", 9), ("gone", 70), ("tied", 1)])
  after: Map<Text, ByteCount> =
    Map.of_pairs([("large", 901), ("same", 5), ("shrunk", 2), ("tied", 41), ("new", 40)])
  expect grew_most(before, after) == [
    Growth { symbol: "new", before: 0, after: 40 },
    Growth { symbol: "tied", before: 1, after: 41 },
    Growth { symbol: "large", before: 900, after: 901 },
  ]
}

test "only the ten that grew most are listed" {
  var after = Map<Text, ByteCount>()
  for size in 1..=25 { after["f{size}"] = size }
  expect grew_most(Map(), after).map(growth => growth.symbol).join(" ")
    == "f25 f24 f23 f22 f21 f20 f19 f18 f17 f16"
}

test "no symbol that's left out grew more than one that's listed" (sizes: List<(u8, u8)>) {
  var before = Map<Text, ByteCount>(), after = Map<Text, ByteCount>()
  for index, pair in sizes {
    before["f{index}"] = pair.0
    after["f{index}"] = pair.1
  }

  increases = sizes.map(pair => Int(pair.1) - pair.0).filter(increase => increase > 0)
  expect grew_most(before, after).map(growth => growth.after - growth.before)
    == increases.sorted().reversed().first_items(10)
}
