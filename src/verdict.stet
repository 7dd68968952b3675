// Judges whether a rule calmed the market or postponed its fall, by pairing each of its runs with
// the same run under no rule.
import ./averages { mean }
import ./measures { Measures, total_sold }

// A rule can postpone a fall in two ways, which share a label: until after the close, or just until
// later in the session.
pub table Verdict          | label: Str        | meaning: Str {
  never_pauses             | "never pauses"    | "no price left its band"
  too_few_runs             | "too few runs"    | "one run can't tell a rule's effect from chance"
  deepens                  | "deepens"         | "the price falls further"
  postpones_past_close     | "postpones"       | "the close more often finds the market paused, or the sale unfinished"
  calms                    | "calms"           | "the price falls less, and is no further from the fair value"
  postpones_within_session | "postpones"       | "the fall still comes, only later"
  mixed                    | "mixed"           | "the price falls less, but is further from the fair value"
  unclear                  | "no clear effect" | "the fall is neither clearly smaller nor clearly later"
}

pub type Change = lower | same | higher

pub fn judge(baseline: [Measures], ruled: [Measures]) -> Verdict {
  require baseline.size == ruled.size

  // However few or scattered the runs, "calms" and "mixed" agree with the average price errors.
  claim if result is :calms | :mixed {
    free = average_error(baseline)
    extra = average_error(ruled) - free
    (result == :mixed) == (10.0 * extra > free)
  }

  if ruled.all(run => run.pauses.count == 0) { return :never_pauses }
  if ruled.size < 2 { return :too_few_runs }

  pairs = Pairs { baseline, ruled }
  fall = pairs.figure(run => run.fall).relative_change()
  weigh(
    fall,
    pairs.aligned_falls().relative_change(),
    pairs.is_held_back(),
    pairs.is_mispriced(),
    pairs.is_later(fall),
  )
}

// The rows follow README.md's list of verdicts, where "calms" and "mixed" share an item.
table weigh(
  fall: Change,
  aligned_fall: Change,
  is_held_back: Bool,
  is_mispriced: Bool,
  is_later: Bool,
) -> Verdict {
  :higher | :higher | _    | _     | _     => :deepens
  _       | _       | true | _     | _     => :postpones_past_close
  :lower  | :lower  | _    | false | _     => :calms
  :lower  | :lower  | _    | true  | _     => :mixed
  _       | _       | _    | _     | true  => :postpones_within_session
  _       | _       | _    | _     | false => :unclear
}

// A rule can't earn "calms" by keeping the market shut or the price wrong, or by starting lower.
pub proof fn calm_is_earned(
  fall: Change,
  aligned_fall: Change,
  is_held_back: Bool,
  is_mispriced: Bool,
  is_later: Bool,
) {
  claim (weigh(fall, aligned_fall, is_held_back, is_mispriced, is_later) == :calms)
    == (fall == :lower and aligned_fall == :lower and not is_held_back and not is_mispriced)
}

type Pairs { baseline: [Measures], ruled: [Measures] }

// A rule that has paused before the figures start begins its fall at another price. The fall may
// then differ just for that reason, so these are measured from the higher start of each pair.
fn Pairs.aligned_falls(self) -> Figure {
  Figure {
    baseline: List.filled_by(
      @baseline.size,
      at => fall_from_higher_start(@baseline[at], @ruled[at]),
    ),
    ruled: List.filled_by(@ruled.size, at => fall_from_higher_start(@ruled[at], @baseline[at])),
  }
}

// As fractions of the higher start, it's `1 - own_start` down to this run's own start, and then
// `own_start * fall` on down to its low.
fn fall_from_higher_start(run: Measures, other: Measures) -> F64 {
  own_start = F64(run.price_before) / F64(max(run.price_before, other.price_before))
  1.0 - own_start + own_start * run.fall
}

// More is left unsold, or the market more often closes paused when the fall isn't over.
fn Pairs.is_held_back(self) -> Bool { @sells_less() or @closes_mid_fall_more_often() }

// The totals decide whether the shortfall is large enough, so the runs only have to rule out
// chance.
fn Pairs.sells_less(self) -> Bool {
  free = total_sold(@baseline)
  shares_exceed_a_tenth(free - total_sold(@ruled), free)
    and @figure(run => F64(run.sold)).change_beyond_chance() == :lower
}

// Each run counts as 1 or 0, so the average is a fraction of all the runs.
fn Pairs.closes_mid_fall_more_often(self) -> Bool {
  all_runs = 1.0
  closes = @figure(run => if closed_mid_fall(run) { 1.0 } else { 0.0 })
  closes.change_beyond(a_tenth_of(all_runs)) == :higher
}

// Once the fall is over, a paused close has none of it to hold back.
fn closed_mid_fall(run: Measures) -> Bool { run.closed_paused and not run.is_fall_over }

// This alone has no confidence interval, since doubt about a harm mustn't earn a rule "calms".
fn Pairs.is_mispriced(self) -> Bool {
  free = average_error(@baseline)
  error_exceeds_a_tenth(average_error(@ruled) - free, free)
}

fn average_error(runs: [Measures]) -> F64 { mean(runs, run => run.price_error) }

// The fall takes longer, or it looks larger only because it began higher.
fn Pairs.is_later(self, fall: Change) -> Bool {
  @figure(run => F64(run.fall_ticks)).relative_change() == :higher
    or (fall == :higher and @began_higher())
}

// The starting prices differ by more than a tenth of the fall under no rule.
fn Pairs.began_higher(self) -> Bool {
  drop = mean(@baseline, run => run.fall * F64(run.price_before))
  @figure(run => F64(run.price_before)).change_beyond(a_tenth_of(drop)) == :higher
}

// "More than a tenth" is worked out in three ways. They round differently, so putting one in place
// of another would change verdicts that are right on the line.

// Shares are compared in whole numbers, so that no rounding can move the line.
fn shares_exceed_a_tenth(part: i128, whole: i128) -> Bool { 10 * part > whole }

// Price errors are multiplied by ten, which a float holds exactly, as it can't hold a tenth.
fn error_exceeds_a_tenth(part: F64, whole: F64) -> Bool { 10.0 * part > whole }

// The other figures have the line as a rounded number, which a change has to pass.
fn a_tenth_of(whole: F64) -> F64 { 0.1 * whole }

// One number from each run, under no rule and under the rule.
type Figure { baseline: List<F64>, ruled: List<F64> }

fn Pairs.figure(self, value_of: fn(Measures) -> F64) -> Figure {
  Figure { baseline: @baseline.map(value_of), ruled: @ruled.map(value_of) }
}

// A change counts only if it's more than a tenth of the figure under no rule.
fn Figure.relative_change(self) -> Change {
  @change_beyond(a_tenth_of(mean(@baseline, value => value)))
}

// A change of any size counts, if its confidence interval leaves out zero.
fn Figure.change_beyond_chance(self) -> Change { @change_beyond(0.0) }

// A change counts only if it's more than `least`, and its 95% confidence interval leaves out zero.
fn Figure.change_beyond(self, least: F64) -> Change {
  differences = List.filled_by(@ruled.size, run => @ruled[run] - @baseline[run])
  average = mean(differences, difference => difference)
  degrees_of_freedom = differences.size - 1
  mean_square = mean(differences, difference => (difference - average).powi(2))
  standard_error = (mean_square / F64(degrees_of_freedom)).sqrt()
  margin = student_t(degrees_of_freedom) * standard_error
  if average.abs() <= max(least, margin) { return :same }
  if average < 0.0 { :lower } else { :higher }
}

// The two-sided 95% points of Student's t distribution. A range has its largest, rounded up.
table student_t(degrees_of_freedom: Int) -> F64 {
  1       => 12.71
  2       => 4.31
  3       => 3.19
  4       => 2.78
  5..=6   => 2.58
  7..=9   => 2.37
  10..=19 => 2.23
  20..=60 => 2.09
  else    => 2.0
}
