test "the band includes its edges" {
  band = Band(Rule { band_percent: 2.5, pause_ticks: 1 }, 1000)
  expect band.contains(975) and band.contains(1025)
  expect not band.contains(974) and not band.contains(1026)
}

test "a band with no window stays where it is" {
  var band = Band(Rule { band_percent: 5, pause_ticks: 1 }, 1000)
  band.follow(960)
  expect band.reference == 1000
}

test "a band with a window follows the latest prices' average" (prices: List<Price>) {
  var band = Band(Rule { band_percent: 5, pause_ticks: 1, window_ticks: 3 }, 1000)
  for at, price in prices {
    band.follow(price)
    latest = prices[..at + 1].last_items(3)
    expect band.reference == latest.sum(earlier => i128(earlier)) / latest.size
  }
}
