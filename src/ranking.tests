import ./samples { request_for, story }

fn ranked_ids(articles: [Article]) -> List<Text> {
  positions = List<Size>.filled_by(articles.size, at => at)
  rank(request_for(0, articles), positions).map(candidate => articles[candidate.article].id)
}

test "a score halves with each half-life" {
  expect strength(story("a", 80.0), 6h) == 80.0
  expect strength(story("a", 80.0, age: 6h), 6h) == 40.0
  expect strength(story("a", 80.0, age: 18h), 6h) == 10.0
  expect 56.568 < strength(story("a", 80.0, age: 3h), 6h) < 56.569
}

test "fresh coverage passes stale coverage that scored higher" {
  articles = [story("stale", 90.0, age: 12h), story("fresh", 30.0), story("weak", 20.0)]
  expect ranked_ids(articles) == ["fresh", "stale", "weak"]
}

test "an article from the future counts as new, and no more" {
  expect strength(story("b", 80.0, age: -100_000h), 6h) == 80.0
  expect ranked_ids([story("b", 80.0, age: -1h), story("a", 80.0)]) == ["a", "b"]
}

test "a tie goes to the newer article, and then to the lower id" {
  articles = [story("a", 80.0, age: 6h), story("c", 40.0), story("b", 40.0)]
  expect ranked_ids(articles) == ["b", "c", "a"]
}

test "a tie goes to the newer article, though neither age is a whole number of half-lives" {
  expect ranked_ids([story("a", 80.0, age: 6h + 7m), story("b", 40.0, age: 7m)]) == ["b", "a"]
}

test "articles that have faded to nothing are still ranked by strength" {
  articles = [story("a", 90.0, age: 90_000h), story("b", 10.0, age: 80_000h)]
  expect ranked_ids(articles) == ["b", "a"]
  expect ranked_ids(articles + [story("c", 90.0, age: 80_001h)]) == ["c", "b", "a"]
}

test "age never makes an article stronger" (score: u32, age: Duration, half_life: HalfLife) {
  now = strength(story("a", F64(score), age: age), half_life)
  later = strength(story("a", F64(score), age: age + 1s), half_life)
  expect 0.0 <= later <= now <= F64(score)
}

// Part of a half-life discounts by an irrational factor, so these are all the ties that there are.
test "twice the score makes up exactly for each half-life of age" (
  score: u32,
  age: u32,
  half_life: u32,
  halvings: u8,
) {
  period = 1us * (Int(half_life) + 1)
  newer = story("b", F64(score), age: 1us * Int(age))
  older = story("a", newer.score * F64.powi(2.0, halvings), age: newer.age + period * Int(halvings))
  expect strength(older, period) == strength(newer, period)
}

test "of two articles of one age, the higher score goes first" (
  score: F64,
  age: Duration,
  half_life: HalfLife,
) {
  // select sets aside an article with any other score.
  if score.is_finite() and score != 0.0 {
    articles = [story("a", score.abs() / 2.0, age: age), story("b", score.abs(), age: age)]
    expect rank(Request { ..request_for(0, articles), half_life }, [0, 1])[0].article == 1
  }
}

// The claims about order say nothing of a strength that's NaN, and the prover can't follow exp2.
fn has_sound_strength(score: F64, age: Duration, half_life: HalfLife) -> Bool {
  0.0 <= strength(story("a", score, age: age), half_life) <= score
}

test "a strength is a number from zero to the score" (
  score: F64,
  age: Duration,
  half_life: HalfLife,
) {
  // select sets aside an article with any other score.
  if score.is_finite() { expect has_sound_strength(score.abs(), age, half_life) }
}

test "a strength is a number from zero to the score, at the ends of every range" {
  longest = Duration.from_seconds(Int.max_value())
  score = each(0.0, F64.from_bits(1), 1.0, F64.max_value())
  expect has_sound_strength(score, each(-longest, 0s, 1us, longest), each(1us, longest))
}
