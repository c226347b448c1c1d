import ./steps { Spot }

test "far words share the last bar, but count in full toward the average" {
  entries = [0, 0, 7, 8, 20].map(distance => Entry { word: "a", spot: Spot { slot: 0 }, distance })
  expect bar_counts(entries) == [2, 0, 0, 0, 0, 0, 0, 1, 2]
  expect farthest(entries) == 20 and average(entries) == 7.0
}
