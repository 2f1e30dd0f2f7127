// An article's strength, the order of the turns, and the page as it was at a turn.

part of promises

// The article's score, halved for each half-life of its age. A negative age counts as zero.
pub spec fn strength_of(article: Article, half_life: HalfLife) -> F64 {
  (fraction, exponent) = split_strength_of(article, half_life)
  fraction.ldexp(exponent)
}

// The same as fraction × 2^exponent, before it's rounded to a float that may be too small for it.
pub spec fn split_strength_of(article: Article, half_life: HalfLife) -> (F64, Int) {
  rest = F64((age_of(article) % half_life).micros()) / F64(half_life.micros())
  (score, scale) = article.score.frexp()
  (fraction, carry) = (score * (-rest).exp2()).frexp()
  (fraction, scale + carry - age_of(article) / half_life)
}

spec fn age_of(article: Article) -> Duration {
  if article.age < 0s { 0s } else { article.age }
}

pub spec fn is_strength_of(request: Request, at: Int, strength: F64) -> Bool {
  0 <= at < request.articles.size
    and identical(strength, strength_of(request.articles[at], request.half_life))
}

// No strength is NaN, so any two articles that stand have their turns in a definite order.
pub spec fn strengths_are_numbers(request: Request) -> Bool {
  every at, article in request.articles {
    if stands(request, at) { not strength_of(article, request.half_life).is_nan() }
  }
}

// The article at the first position is stronger, or as strong and newer, or the same in both and
// has the lower id.
pub spec fn goes_before(request: Request, first: Int, second: Int) -> Bool {
  a = request.articles.get(first) else return false
  b = request.articles.get(second) else return false
  strength_a = strength_of(a, request.half_life)
  strength_b = strength_of(b, request.half_life)
  if strength_a != strength_b { return strength_a > strength_b }

  // One may be stronger though both have faded to the same float.
  (fraction_a, exponent_a) = split_strength_of(a, request.half_life)
  (fraction_b, exponent_b) = split_strength_of(b, request.half_life)
  if (a.score == 0.0) != (b.score == 0.0) { return b.score == 0.0 }
  if exponent_a != exponent_b { return exponent_a > exponent_b }
  (bits_a, bits_b) = (fraction_a.abs().bits(), fraction_b.abs().bits())
  if bits_a != bits_b { return bits_a > bits_b }

  if age_of(a) != age_of(b) { return age_of(a) < age_of(b) }
  a.id < b.id
}

pub spec fn outranks(request: Request, placed: Placement, article: Int, strength: F64) -> Bool {
  placed.is_pinned
    or not (placed.strength < strength or goes_before(request, article, placed.article))
}

// The page with only the pins, and the articles that go before the one at this position.
pub spec fn ahead_of(request: Request, slots: [Placement?], article: Int) -> [Placement?] {
  slots.map(
    held => if held is some(placed)
        and (placed.is_pinned or goes_before(request, placed.article, article)) {
      held
    } else {
      none
    }
  )
}
