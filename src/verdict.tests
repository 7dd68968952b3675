import math
import ./comparison
import ./fixtures { named_rule }
import ./helpers { report_on, sample_at }
import ./measures { Pauses }
import ./orders { Price }
import ./scenario { News, Scenario }

const crash = Measures {
  price_error: 0.02,
  price_before: 1000,
  fall: 0.2,
  fall_ticks: 50,
  bid_depth: 100.0,
  ask_depth: 100.0,
  thinnest_bids: 0,
  pauses: Pauses {},
  sold: 1000,
  closed_paused: false,
  is_fall_over: false,
}

const paused = Measures { ..crash, pauses: Pauses { count: 1, ticks: 10 } }

fn verdict_of(runs: [Measures]) -> Verdict { judge(List.filled(runs.size, crash), runs) }
fn verdict_if_always(run: Measures) -> Verdict { verdict_of([run, run]) }

test "each verdict" {
  expect verdict_if_always(crash) == :never_pauses
  expect verdict_of([paused]) == :too_few_runs
  expect verdict_if_always(paused) == :unclear
  expect verdict_if_always(Measures { ..paused, fall: 0.3 }) == :deepens
  expect verdict_if_always(Measures { ..paused, fall: 0.1, fall_ticks: 200 }) == :calms
  expect verdict_if_always(Measures { ..paused, fall_ticks: 200 }) == :postpones_within_session
  expect verdict_if_always(Measures { ..paused, fall: 0.1, price_error: 0.05 }) == :mixed
}

test "a rule that stops the fall by staying shut has only postponed it" {
  expect verdict_if_always(Measures { ..paused, fall: 0.0, sold: 500 }) == :postpones_past_close
  expect verdict_if_always(Measures { ..paused, fall: 0.0, closed_paused: true })
    == :postpones_past_close
}

test "once the fall is over, a paused close doesn't count, but unsold shares do" {
  over = Measures { ..paused, fall: 0.1, closed_paused: true, is_fall_over: true }
  expect verdict_if_always(over) == :calms
  expect verdict_if_always(Measures { ..over, sold: 500 }) == :postpones_past_close
}

test "a small change doesn't count, however steady" {
  expect verdict_if_always(Measures { ..paused, fall: 0.185, fall_ticks: 54 }) == :unclear
}

test "a large change counts only once there are runs enough to rule out chance" {
  runs = [0.05, 0.22].map(fall => Measures { ..paused, fall })
  expect verdict_of(runs + runs) == :unclear
  expect verdict_of(List.filled_by(20, run => runs[run % 2])) == :calms
}

test "a shortfall in the sale counts only once there are runs enough to rule out chance" {
  runs = [500, 1000].map(sold => Measures { ..paused, sold })
  expect verdict_of(runs + runs) == :unclear
  expect verdict_of(List.filled_by(20, run => runs[run % 2])) == :postpones_past_close
}

// The chance that Student's t is within `t` of zero. As a function of the angle whose tangent is
// t / sqrt(degrees), its density is a power of the cosine.
fn confidence(t: F64, degrees: Int) -> F64 {
  area_up_to(t.atan2(F64(degrees).sqrt()), degrees) / area_up_to(math.pi / 2.0, degrees)
}

fn area_up_to(angle: F64, degrees: Int) -> F64 {
  steps = 2000
  step = angle / F64(steps)
  var area = 0.0
  for at in 0..steps {
    area += step * ((F64(at) + 0.5) * step).cos().pow(F64(degrees - 1))
  }

  area
}

test "the table of Student's t gives 95% confidence or a little more, for any number of runs" {
  for degrees in List.filled_by(200, at => at + 1) + [1000, 100_000] {
    t = student_t(degrees)
    expect 0.95 <= confidence(t, degrees) < 0.963

    // A row starts at the exact point, rounded up to two places.
    if degrees == 1 or t != student_t(degrees - 1) { expect confidence(t - 0.01, degrees) < 0.95 }
  }
}

// An even number of runs whose falls are on average 0.04 less than in `crash`, and are scattered so
// that this is `t` standard errors.
fn runs_with_t(count: Int, t: F64) -> List<Measures> {
  scatter = 0.04 / t * F64(count - 1).sqrt()
  List.filled_by(count, run => Measures {
    ..paused,
    fall: if run % 2 == 0 { 0.16 + scatter } else { 0.16 - scatter },
  })
}

test "a change counts from just past the edge of its confidence interval" {
  (count, edge) = each((2, 12.71), (4, 3.19), (20, 2.23), (62, 2.0), (100, 2.0))
  expect verdict_of(runs_with_t(count, edge - 0.005)) == :unclear
  expect verdict_of(runs_with_t(count, edge + 0.005)) == :calms
}

test "each figure's change counts from just past a tenth" {
  expect verdict_if_always(Measures { ..paused, fall: each(0.1801, 0.2199) }) == :unclear
  expect verdict_if_always(Measures { ..paused, fall: 0.1799 }) == :calms
  expect verdict_if_always(Measures { ..paused, fall: 0.2201 }) == :deepens
  expect verdict_if_always(Measures { ..paused, fall_ticks: 55 }) == :unclear
  expect verdict_if_always(Measures { ..paused, fall_ticks: 56 }) == :postpones_within_session
  expect verdict_if_always(Measures { ..paused, fall: 0.1, price_error: 0.0219 }) == :calms
  expect verdict_if_always(Measures { ..paused, fall: 0.1, price_error: 0.0221 }) == :mixed
  expect verdict_if_always(Measures { ..paused, sold: each(901, 900) }) == :unclear
  expect verdict_if_always(Measures { ..paused, sold: 899 }) == :postpones_past_close
}

fn verdict_if_shut_in(count: Int) -> Verdict {
  verdict_of(List.filled_by(100, run => Measures { ..paused, closed_paused: run < count }))
}

test "a paused close counts if it's in more than a tenth of the runs" {
  expect verdict_if_shut_in(10) == :unclear and verdict_if_shut_in(11) == :postpones_past_close
}

test "the first verdict that fits applies" {
  slow = Measures { ..paused, fall_ticks: 200 }
  expect verdict_if_always(Measures { ..slow, fall: 0.3, sold: 500 }) == :deepens
  expect verdict_if_always(Measures { ..slow, sold: 500 }) == :postpones_past_close
  expect verdict_if_always(Measures { ..slow, fall: 0.1, price_error: 0.05 }) == :mixed
  expect verdict_if_always(Measures { ..paused, fall_ticks: 10, price_error: 0.0 }) == :unclear
}

test "a rule that pauses in only some runs is judged" {
  expect verdict_of([crash, paused]) == :unclear
}

test "each run is set against the same run under no rule" {
  falls = [0.1, 0.5, 0.9]
  baseline = falls.map(fall => Measures { ..crash, fall })
  ruled = falls.map(fall => Measures { ..paused, fall: fall - 0.06 })
  expect judge(baseline, ruled) == :calms
  expect judge(baseline, ruled.reversed()) == :unclear
}

// The fall in `crash` is from 1000 to 800.
fn verdict_if_from(start: Price, low: Price) -> Verdict {
  verdict_if_always(Measures { ..paused, price_before: start, fall: 1.0 - F64(low) / F64(start) })
}

test "a larger or a smaller fall has to differ by just over a tenth from the higher start too" {
  expect verdict_if_from(1100, low: 771) == :postpones_within_session
  expect verdict_if_from(1100, low: 769) == :deepens
  expect verdict_if_from(900, low: 819) == :unclear and verdict_if_from(900, low: 821) == :calms
}

test "a larger fall to the same low is a later one, if it began just over a tenth higher" {
  expect verdict_if_from(1019, low: 790) == :unclear
  expect verdict_if_from(1021, low: 790) == :postpones_within_session
  expect verdict_if_from(1100, low: 880) == :unclear
}

const bad_news: Str = embed "../scenarios/bad-news.json"

// The verdict on "wide, long" if the news is this, and the sale still begins at tick 150.
fn verdict_after(news: News) -> Verdict {
  var written = scenario.parse(bad_news)
  written.fair_value.news = [news]
  found =
    comparison.compare(Scenario { ..written, runs: 20, ticks: 400, rules: [written.rules[3]] })
  judge(found.baseline.runs, found.ruled[0].runs)
}

test "a rule that puts off an earlier fall until the sale has postponed it" {
  expect verdict_after(News { tick: 100, change_percent: -15 }) == :postpones_within_session
}

test "a rule that puts off an earlier rise until the sale hasn't calmed anything" {
  expect verdict_after(News { tick: 70, change_percent: 15 }) == :unclear
}

// A session that pauses at the price `start`, and then drops to `low` as the sale begins.
fn measure_drop(start: Price, low: Price) -> Measures {
  samples = [sample_at(start, start, :pausing), sample_at(low, low)]
  measures.measure(fixtures.tiny(), samples)
}

type Start = Int where 80 <= it <= 120
type Drop = Int where 0 <= it <= 40

test "a verdict on the fall agrees with the prices, wherever the sale found them" (
  free_start: Start,
  free_drop: Drop,
  start: Start,
  drop: Drop,
) {
  free_low = free_start - free_drop
  low = start - drop
  free = measure_drop(free_start, free_low)
  ruled = measure_drop(start, low)
  found = judge([free, free], [ruled, ruled])

  // No rule is blamed or praised for a fall that only began from somewhere else.
  if found == :deepens { expect low < free_low and ruled.fall > free.fall }
  if found is :calms | :mixed { expect low > free_low and ruled.fall < free.fall }

  // And a plain difference is always reported.
  whole_drop = max(start, free_start) - free_low
  if 5 * (free_low - low) > whole_drop and ruled.fall > 1.2 * free.fall { expect found == :deepens }
  if 5 * (low - free_low) > whole_drop and ruled.fall < 0.8 * free.fall {
    expect found is :calms | :mixed
  }
}

type Thousandths = Int where 0 <= it <= 40
data Errors { free: Thousandths, ruled: Thousandths }

test "a smaller fall is mixed just when the average error is over a tenth more, however scattered" (
  first: Errors,
  second: Errors,
  rest: List<Errors>,
) {
  errors = [first, second] + rest
  found = judge(
    errors.map(run => Measures { ..crash, price_error: F64(run.free) / 1000.0 }),
    errors.map(run => Measures { ..paused, fall: 0.1, price_error: F64(run.ruled) / 1000.0 }),
  )

  // Floats can't hold these errors exactly, so the line itself is left to the next test.
  excess = 10 * errors.sum(run => run.ruled) - 11 * errors.sum(run => run.free)
  if excess != 0 {
    expect found == if excess > 0 { :mixed } else { :calms }
  }
}

test "an error of exactly a tenth more still calms, and any error is more than none" {
  (free, ruled, finding) = each(
    (10.0 / 64.0, 11.0 / 64.0, Verdict.calms),
    (0.0, 0.0, Verdict.calms),
    (0.0, 1e-9, Verdict.mixed),
  )
  baseline = List.filled(2, Measures { ..crash, price_error: free })
  scattered = [0.0, 2.0 * ruled].map(price_error => Measures { ..paused, fall: 0.1, price_error })
  expect judge(baseline, scattered) == finding
}

const long_pause_report = """
  Averages of 2 runs of 600 ticks, from seed 30.
  The sale of 20,000 shares begins at tick 150.

  rule  price error    fall  fall ticks  bid depth  thinnest  ask depth
  none        1.33%  19.89%          52      4,198        25      4,678
  long        2.86%   3.70%         121      7,837       545      6,190

  rule  band / pause  pauses  repeats  ticks paused  unsold
  none  -               0.00     0.00             0   0.00%
  long  2% / 200        2.00     1.00           400   0.00%

  Price from open to close, ▁ 8,219 to █ 10,123. Paused: = mostly, - at times.
  fair value  ████████████████████████████████████████████████████████████
  none        ████████████████▇▇▆▃▁▂██████████████████████████████████████
  long        ████████████████▇▇▇▇▇▇▇▇▇▇▇▇▇▇▇▇▇▇▇▇▇▇▇▇▇▇▇▇▇▇▇▇▇▇▇▇▇▇▇▇▇███
                               ========================================--

  Against the same runs with no rule:
  long  mixed: the price falls less, but is further from the fair value

  """

test "a rule that doubles the price error is mixed, even in two runs" {
  rules = [named_rule("long", 2, 200)]
  expect report_on(Scenario { ..fixtures.example(), seed: 30, runs: 2, rules }) == long_pause_report
}
