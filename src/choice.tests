fn calming(fall: Fall, paused: Size, needless: Size = 0) -> Score {
  Score { calms: true, fall, paused, needless }
}

// With no rule the fall is 0.625, so a fall within 0.0625 of the best is nearly the best.
fn board_of(scores: [Score], limits: Limits = Limits {}) -> Scoreboard {
  Scoreboard { runs: 10, limits, baseline_fall: 0.625, scores }
}

test "each standing" {
  scores = [
    Score { ..calming(0.0, 0), calms: false },
    calming(0.0, 1000),
    calming(0.125, 60),
    calming(0.125, 50),
    calming(0.5, 10),
  ]
  expect board_of(scores, Limits { paused: 10 }).standings()
    == [:not_calming, :over_limit, :beaten, :pick, :option]
}

test "with nothing eligible there's no pick" {
  expect board_of([]).pick() is none
  expect board_of([Score { ..calming(0.1, 5), calms: false }]).pick() is none
  expect board_of([calming(0.1, 5, 1)], Limits { needless: 0 }).pick() is none
}

test "a rule may reach a limit, but not pass it by a single tick in one run" {
  board = board_of([], Limits { paused: 7, needless: 2 })
  expect board.is_eligible(calming(0.1, 70, 20))
  expect not board.is_eligible(calming(0.1, 71, 20)) and not board.is_eligible(calming(0.1, 70, 21))
  expect board_of([], Limits { paused: Int.max_value() }).is_eligible(calming(0.1, 70))
}

test "a cheaper rule is picked up to a tenth of the fall under no rule from the best" {
  expect board_of([calming(0.25, 90), calming(0.3125, 10)]).pick() == 1
  expect board_of([calming(0.25, 90), calming(0.3126, 10)]).pick() == 0
}

test "equal costs go to the smaller fall, and then to the first listed" {
  // As floats, 0.1 + 0.2 ticks a run would cost more than 0.3.
  expect board_of([calming(0.26, 3), calming(0.25, 1, 2)]).pick() == 1
  expect board_of([calming(0.25, 1, 2), calming(0.25, 3)]).standings() == [:pick, :option]
  expect board_of([calming(0.25, 3), calming(0.25, 3)]).standings() == [:pick, :option]
}

// The standings as README.md gives them, with every pair of rules compared.
fn plain_standings(board: Scoreboard) -> List<Standing> {
  scores = board.scores
  eligible = List.filled_by(scores.size, at => at).filter(at => {
    scores[at].calms
      and F64(scores[at].paused) / F64(board.runs) <= F64(board.limits.paused else 1000)
      and F64(scores[at].needless) / F64(board.runs) <= F64(board.limits.needless else 1000)
  })

  nearly_best = eligible.filter(at => {
    eligible.all(other => 10.0 * (scores[at].fall - scores[other].fall) <= board.baseline_fall)
  })

  in_order =
    nearly_best.sorted_by(at => (scores[at].paused + scores[at].needless, scores[at].fall, at))

  List.filled_by(scores.size, at => {
    if not scores[at].calms { return :not_calming }
    if not eligible.has(at) { return :over_limit }
    if eligible.any(other => plainly_beats(scores[other], scores[at])) { return :beaten }
    if in_order[0] == at { :pick } else { :option }
  })
}

fn plainly_beats(one: Score, other: Score) -> Bool {
  gaps = [one.fall - other.fall, F64(one.paused - other.paused), F64(one.needless - other.needless)]
  gaps.all(gap => gap <= 0.0) and gaps.any(gap => gap < 0.0)
}

// So few values make ties common.
type Few = Int where 0 <= it <= 5

test "the standings are those of a plain model" (
  drawn: List<(Few, Few, Few, Few)>,
  paused: Few?,
  needless: Few?,
) {
  scores = drawn.map(((kind, fall, paused_ticks, needless_ticks)) => Score {
    calms: kind != 5,
    fall: F64(fall) / 32.0,
    paused: paused_ticks,
    needless: needless_ticks,
  })

  board = Scoreboard { ..board_of(scores, Limits { paused, needless }), runs: 2 }
  expect board.standings() == plain_standings(board)
  expect board.pick() == plain_standings(board).find(:pick)
}
