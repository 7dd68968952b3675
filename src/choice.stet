// Weighs what each rule saves against what it costs, and picks one.

pub type Fall = F64 where 0.0 <= it <= 1.0

// `fall` is an average. The ticks are totals over the runs, since a sum of two averages would be
// rounded, and could then split a tie.
pub data Score { calms: Bool, fall: Fall, paused: Size, needless: Size }

// The most ticks that a rule may pause for in an average run, on the day of the sale and on the
// quiet day.
pub data Limits { paused: Limit? = none, needless: Limit? = none }
pub type Limit = Int where it >= 0

// The candidates' scores, as they were listed, over the same runs.
pub data Scoreboard { runs: Size, limits: Limits, baseline_fall: Fall, scores: List<Score> }

pub table Standing | label: Str {
  not_calming      | "-"
  over_limit       | "over limit"
  beaten           | "beaten"
  pick             | "pick"
  option           | "option"
}

pub fn Scoreboard.is_eligible(self, score: Score) -> Bool {
  score.calms
    and @is_within(score.paused, @limits.paused)
    and @is_within(score.needless, @limits.needless)
}

fn Scoreboard.is_within(self, total: Size, limit: Limit?) -> Bool {
  most = limit else return true
  total <= i128(most) * @runs
}

// The position of the cheapest eligible rule that's nearly the best.
pub fn Scoreboard.pick(self) -> Int? {
  best = try @scores.filter(score => @is_eligible(score)).min_by(score => score.fall)
  largest_fall = best.fall + @baseline_fall / 10.0

  var picked: Int? = none
  for at, score in @scores {
    if not @is_eligible(score) or score.fall > largest_fall { continue }
    if picked is some(earlier) and not score.is_preferred_to(@scores[earlier]) { continue }
    picked = at
  }

  picked
}

fn Score.cost(self) -> Int { @paused + @needless }

fn Score.is_preferred_to(self, other: Score) -> Bool {
  if @cost() == other.cost() { @fall < other.fall } else { @cost() < other.cost() }
}

// Each candidate's standing, as they were listed.
pub fn Scoreboard.standings(self) -> List<Standing> {
  picked = @pick()
  front = @front()
  List.filled_by(@scores.size, at => {
    score = @scores[at]
    if not score.calms { return :not_calming }
    if not @is_eligible(score) { return :over_limit }
    if front.any(other => other.beats(score)) { return :beaten }
    if picked == at { :pick } else { :option }
  })
}

// The eligible scores that nothing beats, without repeats. Whatever is beaten is beaten by one of
// these few, which saves comparing every pair of rules.
fn Scoreboard.front(self) -> List<Score> {
  var front = List<Score>()
  for score in @scores {
    if not @is_eligible(score) or front.any(other => other.is_no_worse_than(score)) { continue }
    front.retain(other => not score.is_no_worse_than(other))
    front.push(score)
  }

  front
}

fn Score.is_no_worse_than(self, other: Score) -> Bool {
  @fall <= other.fall and @paused <= other.paused and @needless <= other.needless
}

fn Score.beats(self, other: Score) -> Bool {
  @is_no_worse_than(other) and not other.is_no_worse_than(self)
}
