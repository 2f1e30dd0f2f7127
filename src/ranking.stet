// Discounts stale coverage, and puts the articles in order.

import ./promises { strength_of }
import ./request { Article, HalfLife }

// An article's position in the request, and its score after the discount for its age.
pub data Candidate { article: Size, strength: F64 }

// Returns the article's score, halved for each half-life of its age.
pub fn strength(article: Article, half_life: HalfLife) -> F64 {
  claim identical(result, strength_of(article, half_life))

  // A publisher whose clock is ahead, or who postdates an article, mustn't gain by it.
  age = max(article.age, 0s)
  article.score * (-F64(age.micros()) / F64(half_life.micros())).exp2()
}

// Returns every article, strongest first. Ties go to the newer article and then to the lower id, so
// that the page doesn't depend on the order in which the feeds were fetched.
pub fn rank(articles: [Article], half_life: HalfLife) -> List<Candidate> {
  claim every j in 0..result.size {
    every i in 0..j { not (result[i].strength < result[j].strength) }
  }

  claim every candidate in result { candidate.article < articles.size }
  claim every candidate in result {
    identical(candidate.strength, strength_of(articles[candidate.article], half_life))
  }

  claim every at in 0..articles.size { result.any(candidate => candidate.article == at) }
  claim every j in 0..result.size {
    every i in 0..j { result[i].article != result[j].article }
  }

  var candidates = List.filled_by(articles.size, at => Candidate {
    article: at,
    strength: strength(articles[at], half_life),
  })

  candidates.sort_by(candidate => {
    article = articles[candidate.article]
    (-candidate.strength, max(article.age, 0s), article.id[..])
  })

  candidates
}
