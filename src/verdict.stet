// Judges whether a rule calmed the market or postponed its fall, by pairing each of its runs with
// the same run under no rule.
import ./measures { Measures, mean, total_sold }

// A rule can postpone a fall in two ways, which share a label: until after the close, or just until
// later in the session.
pub table Verdict          | label: Str        | meaning: Str {
  never_pauses             | "never pauses"    | "no price left its band"
  too_few_runs             | "too few runs"    | "one run can't tell a rule's effect from chance"
  deepens                  | "deepens"         | "the price falls further"
  postpones_past_close     | "postpones"       | "the close more often finds the market paused, or the sale unfinished"
  calms                    | "calms"           | "the price falls less, and is no further from the fair value"
  postpones_within_session | "postpones"       | "the fall still comes, only later"
  mixed                    | "mixed"           | "the price falls less, but is further from the fair value"
  unclear                  | "no clear effect" | "the fall is neither clearly smaller nor clearly later"
}

pub type Change = lower | same | higher

pub fn judge(baseline: [Measures], ruled: [Measures]) -> Verdict {
  require baseline.size == ruled.size

  // However few or scattered the runs, "calms" and "mixed" agree with the average price errors.
  claim if result is :calms | :mixed {
    free = average_error(baseline)
    extra = average_error(ruled) - free
    (result == :mixed) == (10.0 * extra > free)
  }

  if ruled.all(run => run.pauses.count == 0) { return :never_pauses }
  if ruled.size < 2 { return :too_few_runs }

  pairs = Pairs { baseline, ruled }
  is_held_back = pairs.sells_less()
    or pairs.change(0.1, run => if closed_mid_fall(run) { 1.0 } else { 0.0 }) == :higher

  // A rule that has paused before the figures start begins its fall at another price. The fall may
  // then differ just for that reason, so the two falls are also compared from one price.
  fall = pairs.relative_change(run => run.fall)
  aligned = Pairs { baseline: align(baseline, ruled), ruled: align(ruled, baseline) }
  aligned_fall = aligned.relative_change(run => run.fall)

  drop = mean(baseline, run => run.fall * F64(run.price_before))
  began_higher = pairs.change(0.1 * drop, run => F64(run.price_before)) == :higher
  is_later = pairs.relative_change(run => F64(run.fall_ticks)) == :higher
    or (fall == :higher and began_higher)

  weigh(fall, aligned_fall, is_held_back, pairs.is_mispriced(), is_later)
}

// Once the fall is over, a paused close has none of it to hold back.
fn closed_mid_fall(run: Measures) -> Bool { run.closed_paused and not run.is_fall_over }

// Each run, with its fall measured from its own starting price or the other's, whichever is higher.
fn align(runs: [Measures], others: [Measures]) -> List<Measures> {
  List.filled_by(runs.size, at => {
    run = runs[at]
    price_before = max(run.price_before, others[at].price_before)
    ratio = F64(run.price_before) / F64(price_before)
    Measures { ..run, price_before, fall: 1.0 - ratio + ratio * run.fall }
  })
}

table weigh(
  fall: Change,
  aligned_fall: Change,
  is_held_back: Bool,
  is_mispriced: Bool,
  is_later: Bool,
) -> Verdict {
  :higher | :higher | _    | _     | _     => :deepens
  _       | _       | true | _     | _     => :postpones_past_close
  :lower  | :lower  | _    | false | _     => :calms
  :lower  | :lower  | _    | true  | _     => :mixed
  _       | _       | _    | _     | true  => :postpones_within_session
  _       | _       | _    | _     | false => :unclear
}

// A rule can't earn "calms" by keeping the market shut or the price wrong, or by starting lower.
pub proof fn calm_is_earned(
  fall: Change,
  aligned_fall: Change,
  is_held_back: Bool,
  is_mispriced: Bool,
  is_later: Bool,
) {
  claim (weigh(fall, aligned_fall, is_held_back, is_mispriced, is_later) == :calms)
    == (fall == :lower and aligned_fall == :lower and not is_held_back and not is_mispriced)
}

type Pairs { baseline: [Measures], ruled: [Measures] }

// The line of a tenth is drawn in whole shares, so that no rounding can move it.
fn Pairs.sells_less(self) -> Bool {
  shortfall = total_sold(@baseline) - total_sold(@ruled)
  10 * shortfall > total_sold(@baseline) and @change(0.0, run => F64(run.sold)) == :lower
}

// This alone has no confidence interval, since doubt about a harm mustn't earn a rule "calms".
fn Pairs.is_mispriced(self) -> Bool {
  free = average_error(@baseline)
  10.0 * (average_error(@ruled) - free) > free
}

fn average_error(runs: [Measures]) -> F64 { mean(runs, run => run.price_error) }

// A change counts only if it's more than a tenth of the figure under no rule.
fn Pairs.relative_change(self, value_of: fn(Measures) -> F64) -> Change {
  @change(0.1 * mean(@baseline, value_of), value_of)
}

// A change counts only if it's more than `least`, and its 95% confidence interval leaves out zero.
fn Pairs.change(self, least: F64, value_of: fn(Measures) -> F64) -> Change {
  differences = List.filled_by(@ruled.size, run => value_of(@ruled[run]) - value_of(@baseline[run]))
  average = mean(differences, difference => difference)
  degrees_of_freedom = differences.size - 1
  squares = mean(differences, difference => (difference - average).powi(2))
  margin = student_t(degrees_of_freedom) * (squares / F64(degrees_of_freedom)).sqrt()
  if average.abs() <= max(least, margin) { return :same }
  if average < 0.0 { :lower } else { :higher }
}

// The two-sided 95% points of Student's t distribution. A range has its largest, rounded up.
table student_t(degrees_of_freedom: Int) -> F64 {
  1       => 12.71
  2       => 4.31
  3       => 3.19
  4       => 2.78
  5..=6   => 2.58
  7..=9   => 2.37
  10..=19 => 2.23
  20..=60 => 2.09
  else    => 2.0
}
