// When the shares that a rule leaves unsold count against it.
import ./fixtures { after_news }
import ./helpers { ranking_on, report_on, sample_at }
import ./measures { Measures }
import ./scenario { News, Scenario }
import ./session { Sample }
import ./traders { Seller }
import ./verdict

// The seller is still selling at the close, with most of these shares yet to be offered.
fn endless_sale(shares: Size) -> Scenario {
  whole = after_news([], ["wide, long"])
  seller = Seller { ..whole.seller, shares, catches_up: false }
  Scenario { ..whole, runs: 7, ticks: 580, seller }
}

const endless_sale_ranking = """
  Averages of 7 runs of 580 ticks, from seed 1.
  The sale of 1,000,000 shares begins at tick 150.
  Under no rule, the seller sells only 87,364 of them.

  rule        band / pause    fall  bad fall  price error  ticks paused  needless  verdict    standing
  none        -             95.96%    96.42%       65.68%          0.00      0.00  -          -
  wide, long  7% / 40        7.30%     7.45%        5.02%        240.00      0.00  postpones  -

  No rule calms the market within the limits.

  """

const endless_sale_report = """
  Averages of 7 runs of 580 ticks, from seed 1.
  The sale of 10,000,000,000,000,000 shares begins at tick 150.
  Under no rule, the seller sells only 87,364 of them.

  rule        price error    fall  fall ticks  bid depth  thinnest  ask depth
  none             65.68%  95.96%         276        305         0        721
  wide, long        5.02%   7.30%          49      2,797         0      1,530

  rule        band / pause  pauses  repeats  ticks paused   unsold
  none        -               0.00     0.00             0  100.00%
  wide, long  7% / 40         6.14     0.00           240  100.00%

  Price from open to close, ▁ 419 to █ 10,031. Paused: = mostly, - at times.
  fair value  ████████████████████████████████████████████████████████████
  none        ████████████████████▇▇▆▆▅▅▅▄▄▄▃▃▃▃▃▂▂▂▂▂▂▂▁▁▁▁▁▁▁▁▁▁▁▁▁▁▁▁▁▁
  wide, long  ████████████████████████████████████████████████████████████
                                 -====  -====  ===== --====--====---====--

  Against the same runs with no rule:
  wide, long  postpones: the close more often finds the market paused, or the sale unfinished

  """

test "a rule that holds back the sale postpones it, however many shares are still to come" {
  expect ranking_on(endless_sale(100_000)) == endless_sale_ranking.replace("1,000,000", "100,000")
  expect ranking_on(endless_sale(1_000_000)) == endless_sale_ranking
  expect report_on(endless_sale(10_000_000_000_000_000)) == endless_sale_report
}

const late_sale_ranking = """
  Averages of 7 runs of 600 ticks, from seed 1.
  The sale of 200,000 shares begins at tick 570.
  Under no rule, the seller sells only 18,011 of them.
  Figures count from the bad news at tick 50.

  rule        band / pause    fall  bad fall  price error  ticks paused  needless  verdict    standing
  none        -             75.68%    76.48%        3.65%          0.00      0.00  -          -
  wide, long  7% / 40        8.47%     8.79%        1.77%        107.57      0.00  postpones  -

  No rule calms the market within the limits.

  """

test "a rule that holds back a late sale postpones it, though an earlier fall is over" {
  news = [News { tick: 50, change_percent: -8 }, News { tick: 200, change_percent: 9 }]
  dipped = after_news(news, ["wide, long"])
  seller = Seller {
    shares: 200_000,
    start_tick: 570,
    shares_per_tick: 4000,
    reach_percent: 5,
    catches_up: true,
  }

  expect ranking_on(Scenario { ..dipped, runs: 7, seller }) == late_sale_ranking
}

type Close = Int where 13 <= it <= 60
type Unoffered = Int where 1 <= it <= 1 << 55

// All that the two commands conclude: compare's verdicts, and rank's table and pick.
fn conclusions(chosen: Scenario) -> (Text, Text?) {
  verdicts = report_on(chosen).cut_text("Against the same runs").1 else panic("it has a rule")
  (verdicts, ranking_on(chosen).cut_text("\n\n").1)
}

test "shares that the seller never offers change no verdict and no pick" (
  seed: Int,
  ticks: Close,
  catches_up: Bool,
  unoffered: Unoffered,
) {
  crash = Scenario { ..fixtures.crash(), seed, runs: 5, ticks }

  // Its schedule has no room for more than this.
  shares = (ticks - crash.seller.start_tick) * crash.seller.shares_per_tick
  seller = Seller { ..crash.seller, shares, catches_up }
  larger = Seller { ..seller, shares: shares + unoffered }
  expect conclusions(Scenario { ..crash, seller: larger })
    == conclusions(Scenario { ..crash, seller })
}

// A run with a pause and no fall, in which the seller sells `sold` of its `shares`.
fn run_that_sells(sold: Size, shares: Size) -> Measures {
  tiny = fixtures.tiny()
  chosen = Scenario { ..tiny, seller: Seller { ..tiny.seller, shares } }
  close = Sample { ..sample_at(100, 100), unsold: shares - sold }
  measures.measure(chosen, [sample_at(100, 100, :pausing), close])
}

type Amount = Int where 0 <= it <= 1 << 54
type Miss = Int where -2 <= it <= 2

test "a rule holds back the sale just when it sells over a tenth less than no rule does" (
  sold: List<Amount>,
  miss: Miss,
  left: Amount,
) {
  // Every run falls short by the same number of shares, near the line, so chance plays no part.
  free = ([0, 0] + sold).map(amount => amount + (sold.max() else 0) + 2)
  total = free.sum(amount => i128(amount))
  shortfall = Int(total / (10 * free.size)) + miss
  shares = (free.max() else panic("there are two runs")) + 2 + left

  found = verdict.judge(
    free.map(amount => run_that_sells(amount, shares)),
    free.map(amount => run_that_sells(amount - shortfall, shares)),
  )
  expect found
    == if 10 * i128(shortfall) * free.size > total { :postpones_past_close } else { :unclear }
}
