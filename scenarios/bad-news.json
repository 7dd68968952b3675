{
  "seed": 1,
  "runs": 200,
  "ticks": 600,
  "opening_price": 10000,
  "fair_value": { "volatility_percent": 0.03, "news": [{ "tick": 150, "change_percent": -15 }] },
  "market_makers": [
    {
      "count": 12, "cash": 20000000, "shares": 1000, "active_percent": 50,
      "order_shares": 50, "max_position": 500, "spread_percent": 0.2, "skew_percent": 0.1,
      "lookback_ticks": 10, "widening": 0.3
    }
  ],
  "trend_followers": [
    {
      "count": 40, "cash": 5000000, "shares": 150, "active_percent": 10,
      "order_shares": 30, "lookback_ticks": 15, "threshold_percent": 1.5, "reach_percent": 0.2
    }
  ],
  "value_buyers": [
    {
      "count": 120, "cash": 20000000, "shares": 500, "active_percent": 2,
      "order_shares": 80, "margin_percent": 1.5, "error_percent": 2
    }
  ],
  "seller": {
    "shares": 6000, "start_tick": 150, "shares_per_tick": 100, "reach_percent": 1,
    "catches_up": true
  },
  "rules": [
    { "name": "tight, brief", "band_percent": 2, "pause_ticks": 3 },
    { "name": "tight, long", "band_percent": 2, "pause_ticks": 40 },
    { "name": "wide, brief", "band_percent": 7, "pause_ticks": 3 },
    { "name": "wide, long", "band_percent": 7, "pause_ticks": 40 },
    { "name": "moving", "band_percent": 3, "pause_ticks": 20, "window_ticks": 30 }
  ],
  "depth_within_percent": 2,
  "repeat_within_ticks": 20
}
