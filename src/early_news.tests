// How bad news before the sale moves the start of the figures, in whole reports.
import ./fixtures { after_news }
import ./helpers { report_on }
import ./scenario { News, Scenario }
import ./traders { Seller }

// The example with this news, and the smaller sale of bad-news.json.
fn small_sale_after(news: News, rule_names: [Str]) -> Scenario {
  whole = after_news([news], rule_names)
  Scenario { ..whole, seller: Seller { ..whole.seller, shares: 6000, shares_per_tick: 100 } }
}

const early_news_report = """
  Averages of 21 runs of 600 ticks, from seed 1.
  The sale of 6,000 shares begins at tick 150.
  Figures count from the bad news at tick 70.

  rule         price error    fall  fall ticks  bid depth  thinnest  ask depth
  none               1.48%  16.49%          46      4,447        97      4,173
  tight, long        2.21%  16.26%          65      4,558     1,339      4,450
  moving             1.88%  16.57%          61      4,325       183      4,188

  rule         band / pause     pauses  repeats  ticks paused  unsold
  none         -                  0.00     0.00             0   0.00%
  tight, long  2% / 40            1.81     0.00            72   0.00%
  moving       3% over 30 / 20    1.00     0.00            20   0.00%

  Price from open to close, ▁ 8,351 to █ 10,002. Paused: = mostly, - at times.
  fair value   ███████▁▁▁▁▁▁▁▁▁▁▁▁▁▁▁▁▁▁▁▁▁▁▁▁▁▁▁▁▁▁▁▁▁▁▁▁▁▁▁▁▁▁▁▁▁▁▁▁▁▁▁▁▁
  none         █████████▇▆▂▁▁▁▁▁▁▁▁▁▁▁▁▁▁▁▁▁▁▁▁▁▁▁▁▁▁▁▁▁▁▁▁▁▁▁▁▁▁▁▁▁▁▁▁▁▁▁▁
  tight, long  █████████████▄▁▁▁▁▁▁▁▁▁▁▁▁▁▁▁▁▁▁▁▁▁▁▁▁▁▁▁▁▁▁▁▁▁▁▁▁▁▁▁▁▁▁▁▁▁▁
                        ====-   --==--
  moving       █████████▇▇▆▄▂▁▁▁▁▁▁▁▁▁▁▁▁▁▁▁▁▁▁▁▁▁▁▁▁▁▁▁▁▁▁▁▁▁▁▁▁▁▁▁▁▁▁▁▁▁▁
                         -==-

  Against the same runs with no rule:
  tight, long  postpones: the fall still comes, only later
  moving       postpones: the fall still comes, only later

  """

test "a fall that's over before the sale is measured" {
  early = small_sale_after(News { tick: 70, change_percent: -15 }, ["tight, long", "moving"])
  expect report_on(Scenario { ..early, runs: 21 }) == early_news_report
}

const mixed_news_report = """
  Averages of 7 runs of 400 ticks, from seed 1.
  The sale of 20,000 shares begins at tick 150.
  Figures count from the bad news at tick 90.

  rule        price error    fall  fall ticks  bid depth  thinnest  ask depth
  none              9.31%  51.69%         137      2,229         0      3,429
  wide, long        4.07%  20.62%         146      3,190        10      5,423

  rule        band / pause  pauses  repeats  ticks paused  unsold
  none        -               0.00     0.00             0   0.00%
  wide, long  7% / 40         4.00     1.86           160   0.00%

  Price from open to close, ▁ 5,496 to █ 11,049. Paused: = mostly, - at times.
  fair value  ▇▇▇███████████████▇▇▇▇▇▇▇▇▇▇▇▇▇▇▇▇▇▇▇▇▇▇▇▇▇▇▇▇▇▇▇▇▇▇▇▇▇▇▇▇▇▇
  none        ▇▇▇▇▇▇██████████████▇▇▇▇▇▇▆▅▄▄▃▂▂▁▁▁▁▂▅▆▇▇▇▇▇▇▇▇▇▇▇▇▇▇▇▇▇▇▇▇
  wide, long  ▇▇▇▇▇▇███████████████▇▇▇▇▇▇▇▇▆▆▆▆▆▆▆▅▅▅▅▅▆▇▇▇▇▇▇▇▇▇▇▇▇▇▇▇▇▇▇
                    -======-       -====================----

  Against the same runs with no rule:
  wide, long  calms: the price falls less, and is no further from the fair value

  """

test "the figures count from the earliest bad news, wherever it is in the list" {
  news = [
    News { tick: 120, change_percent: -3 },
    News { tick: 20, change_percent: 10 },
    News { tick: 50, change_percent: 0 },
    News { tick: 90, change_percent: -5 },
  ]
  expect report_on(Scenario { ..after_news(news, ["wide, long"]), runs: 7, ticks: 400 })
    == mixed_news_report
}

const opening_news_report = """
  Averages of 7 runs of 300 ticks, from seed 1.
  The sale of 6,000 shares begins at tick 150.
  Figures count from the bad news at tick 0.

  rule        price error    fall  fall ticks  bid depth  thinnest  ask depth
  none              0.40%  15.89%           1      4,271       103      4,301
  wide, long        2.67%  15.86%          41      4,035       156      4,492

  rule        band / pause  pauses  repeats  ticks paused  unsold
  none        -               0.00     0.00             0   0.00%
  wide, long  7% / 40         1.00     0.00            40   0.00%

  Price from open to close, ▁ 8,425 to █ 9,985. Paused: = mostly, - at times.
  fair value  ▁▁▁▁▁▁▁▁▁▁▁▁▁▁▁▁▁▁▁▁▁▁▁▁▁▁▁▁▁▁▁▁▁▁▁▁▁▁▁▁▁▁▁▁▁▁▁▁▁▁▁▁▁▁▁▁▁▁▁▁
  none        ▃▁▁▁▁▁▁▁▁▁▁▁▁▁▁▁▁▁▁▁▁▁▁▁▁▁▁▁▁▁▁▁▁▁▁▁▁▁▁▁▁▁▁▁▁▁▁▁▁▁▁▁▁▁▁▁▁▁▁▁
  wide, long  ████████▂▁▁▁▁▁▁▁▁▁▁▁▁▁▁▁▁▁▁▁▁▁▁▁▁▁▁▁▁▁▁▁▁▁▁▁▁▁▁▁▁▁▁▁▁▁▁▁▁▁▁▁
              ========-

  Against the same runs with no rule:
  wide, long  postpones: the fall still comes, only later

  """

test "after bad news at tick 0, the fall begins at the opening price" {
  opening = small_sale_after(News { tick: 0, change_percent: -15 }, ["wide, long"])
  expect report_on(Scenario { ..opening, runs: 7, ticks: 300 }) == opening_news_report
}
