// Discounts stale coverage, and puts the articles in order.

import ./promises { goes_before, is_strength_of, split_strength_of, strength_of }
import ./request { Article, HalfLife, Request }

// An article's position in the request, and its score after the discount for its age.
pub data Candidate { article: Size, strength: F64 }

// Returns the article's score, halved for each half-life of its age.
pub fn strength(article: Article, half_life: HalfLife) -> F64 {
  claim identical(result, strength_of(article, half_life))

  (fraction, exponent) = split_strength(article, half_life)
  fraction.ldexp(exponent)
}

// Returns the strength as fraction × 2^exponent, which keeps its digits at any age.
// The fraction is from a half to under one, or is zero if the score is.
fn split_strength(article: Article, half_life: HalfLife) -> (F64, Int) {
  claim identical(result, split_strength_of(article, half_life))

  // A wrong clock or a date in the future mustn't lift an article above its score.
  age = max(article.age, 0s)

  // Whole half-lives are taken off exactly, so that rounding can't part two articles that tie.
  rest = F64((age % half_life).micros()) / F64(half_life.micros())
  (score, scale) = article.score.frexp()
  (fraction, carry) = (score * (-rest).exp2()).frexp()
  (fraction, scale + carry - age / half_life)
}

// Returns the articles at these positions, strongest first. Ties go to the newer article and then
// to the lower id, so that the page doesn't depend on the order in which the feeds were fetched.
pub fn rank(request: Request, positions: [Size]) -> List<Candidate> {
  proved require every at in positions { at < request.articles.size }
  proved require every j in 0..positions.size {
    every i in 0..j { positions[i] < positions[j] }
  }

  claim every j in 0..result.size {
    every i in 0..j {
      not goes_before(request, result[j].article, result[i].article)
    }
  }

  claim every j in 0..result.size {
    every i in 0..j { not (result[i].strength < result[j].strength) }
  }

  claim every candidate in result {
    is_strength_of(request, candidate.article, candidate.strength)
  }

  claim every at in positions { result.any(candidate => candidate.article == at) }
  claim every candidate in result { positions.has(candidate.article) }
  claim every j in 0..result.size {
    every i in 0..j { result[i].article != result[j].article }
  }

  var candidates = positions.map(at => Candidate {
    article: at,
    strength: strength(request.articles[at], request.half_life),
  })

  candidates.sort_by(candidate => {
    article = request.articles[candidate.article]

    // A float is zero after about 1,075 half-lives, so the split form tells old articles apart. The
    // fraction's bits sort as it does, and spare the proof from showing that it's never NaN.
    (fraction, exponent) = split_strength(article, request.half_life)
    weakness = (-candidate.strength, article.score == 0.0, -exponent, ~fraction.abs().bits())
    (weakness, max(article.age, 0s), article.id[..])
  })

  candidates
}
