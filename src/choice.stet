// Weighs what each rule saves against what it costs, and picks one.

pub type Fall = F64 where 0.0 <= it <= 1.0

// `fall` is an average. The ticks are totals over the runs, since a sum of two averages would be
// rounded, and could then split a tie.
pub data Score { calms: Bool, fall: Fall, paused: Size, needless: Size }

// The most ticks that a rule may pause for in an average run, on the day of the sale and on the
// quiet day.
pub data Limits { paused: Limit? = none, needless: Limit? = none }
pub type Limit = Int where it >= 0

// The candidates' scores, as they were listed, over the same runs.
pub data Scoreboard { runs: Size, limits: Limits, baseline_fall: Fall, scores: List<Score> }

pub table Standing | label: Str {
  not_calming      | "-"
  over_limit       | "over limit"
  beaten           | "beaten"
  pick             | "pick"
  option           | "option"
}

pub fn Scoreboard.is_eligible(self, score: Score) -> Bool {
  claim result
    == (score.calms
      and not (@limits.paused is some(most) and score.paused > most * @runs)
      and not (@limits.needless is some(allowed) and score.needless > allowed * @runs))

  score.calms
    and @is_within(score.paused, @limits.paused)
    and @is_within(score.needless, @limits.needless)
}

fn Scoreboard.is_within(self, total: Size, limit: Limit?) -> Bool {
  most = limit else return true
  total <= i128(most) * @runs
}

// The position of the cheapest eligible rule that's nearly the best.
pub fn Scoreboard.pick(self) -> Int? {
  // There's a pick exactly when some rule is eligible. It's eligible, and no eligible rule beats
  // it.
  claim (result is not none) == any score in @scores { @is_eligible(score) }
  claim if result is some(at) {
    0 <= at < @scores.size and @is_eligible(@scores[at]) and not @is_beaten(@scores[at])
  }

  // It's nearly the best, and no other rule that is comes before it.
  claim if result is some(at) {
    @is_nearly_best(@scores[at]) and every other in 0..@scores.size {
      if @is_nearly_best(@scores[other]) { not @comes_before(other, at) }
    }
  }

  best = try @scores.filter(score => @is_eligible(score)).min_by(score => score.fall)
  largest_fall = best.fall + @baseline_fall / 10.0

  var picked: Int? = none
  for at, score in @scores {
    invariant if picked is some(so_far) {
      0 <= so_far < at and @is_eligible(@scores[so_far]) and @scores[so_far].fall <= largest_fall
    }

    invariant every other in 0..at {
      if @is_eligible(@scores[other]) and @scores[other].fall <= largest_fall {
        picked is some(so_far) and not @comes_before(other, so_far)
      }
    }

    if not @is_eligible(score) or score.fall > largest_fall { continue }
    if picked is some(earlier) and not score.is_preferred_to(@scores[earlier]) { continue }
    picked = at
  }

  picked
}

spec fn Scoreboard.is_nearly_best(self, score: Score) -> Bool {
  @is_eligible(score) and every other in @scores {
    if @is_eligible(other) { score.fall <= other.fall + @baseline_fall / 10.0 }
  }
}

// By the least ticks paused plus needless, then the smallest fall, then the first listed.
spec fn Scoreboard.comes_before(self, at: Int, other_at: Int) -> Bool {
  one = @scores.get(at) else return false
  other = @scores.get(other_at) else return false
  extra = one.paused + one.needless - other.paused - other.needless
  extra < 0
    or (extra == 0 and (one.fall < other.fall or (one.fall == other.fall and at < other_at)))
}

spec fn Scoreboard.is_beaten(self, score: Score) -> Bool {
  any other in @scores {
    @is_eligible(other)
      and other.fall <= score.fall
      and other.paused <= score.paused
      and other.needless <= score.needless
      and (other.fall < score.fall
        or other.paused < score.paused
        or other.needless < score.needless)
  }
}

fn Score.cost(self) -> Int { @paused + @needless }

fn Score.is_preferred_to(self, other: Score) -> Bool {
  if @cost() == other.cost() { @fall < other.fall } else { @cost() < other.cost() }
}

// Each candidate's standing, as they were listed.
pub fn Scoreboard.standings(self) -> List<Standing> {
  claim result.size == @scores.size
  claim every at, score in @scores {
    match result[at] {
      :not_calming => not score.calms
      :over_limit => score.calms and not @is_eligible(score)
      :beaten => @is_eligible(score) and @is_beaten(score)
      :pick => @pick() == at
      :option => @is_eligible(score) and not @is_beaten(score) and @pick() != at
    }
  }

  picked = @pick()
  front = @front()
  List.filled_by(@scores.size, at => {
    score = @scores[at]
    if not score.calms { return :not_calming }
    if not @is_eligible(score) { return :over_limit }
    if front.any(other => other.beats(score)) { return :beaten }
    if picked == at { :pick } else { :option }
  })
}

// The eligible scores that nothing beats, without repeats. Whatever is beaten is beaten by one of
// these few, which saves comparing every pair of rules.
fn Scoreboard.front(self) -> List<Score> {
  claim every kept in result {
    @is_eligible(kept) and any score in @scores { identical(score, kept) }
  }

  claim every score in @scores {
    if @is_eligible(score) {
      any kept in result { kept.is_no_worse_than(score) }
    }
  }

  var front = List<Score>()
  for score in @scores {
    if not @is_eligible(score) or front.any(other => other.is_no_worse_than(score)) { continue }
    front.retain(other => not score.is_no_worse_than(other))
    front.push(score)
  }

  front
}

fn Score.is_no_worse_than(self, other: Score) -> Bool {
  @fall <= other.fall and @paused <= other.paused and @needless <= other.needless
}

fn Score.beats(self, other: Score) -> Bool {
  @is_no_worse_than(other) and not other.is_no_worse_than(self)
}
