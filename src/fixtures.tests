// A scenario that's small enough to work out by hand. The fair value stays at 100, and each tick
// one buyer bids 90 for ten shares. From tick 1, the seller offers its ten shares at 80.
pub const tiny = `
  {
    "runs": 2, "ticks": 5, "opening_price": 100, "fair_value": {"volatility_percent": 0},
    "value_buyers": [{
      "count": 1, "cash": 900, "shares": 0, "active_percent": 100,
      "order_shares": 10, "margin_percent": 10, "error_percent": 0
    }],
    "seller": {"shares": 10, "start_tick": 1, "shares_per_tick": 10, "reach_percent": 20},
    "rules": [
      {"name": "tight", "band_percent": 5, "pause_ticks": 2},
      {"name": "wide", "band_percent": 10, "pause_ticks": 2}
    ],
    "depth_within_percent": 25
  }
  `
