// Refuses a request that the rules can't be applied to.

import ./promises { has_problem, is_valid }
import ./request { Article, Request }

// Each case has a position in the request's articles or slots.
pub type Problem =
  | no_id(Size)
  | no_event(Size)
  | no_publisher(Size)
  | bad_score(Size)
  | repeated_id(Size)
  | repeated_slot(Size)

Problem is Shown {
  fn text(self) -> Text {
    match self {
      :no_id(at) => "articles[{at}] has no id"
      :no_event(at) => "articles[{at}] has no event"
      :no_publisher(at) => "articles[{at}] has no publisher"
      :bad_score(at) => "articles[{at}] has a score that's negative, infinite or not a number"
      :repeated_id(at) => "articles[{at}] has the id of an earlier article"
      :repeated_slot(at) => "slots[{at}] has the name of an earlier slot"
    }
  }
}

pub fn validate(request: Request) fails Problem {
  claim succeeds == is_valid(request)
  claim if fails Problem(problem) { has_problem(request, problem) }

  var ids = Set<Str>()
  for at, article in request.articles {
    invariant every id: Text {
      ids.has(id) == any i in 0..at { request.articles[i].id == id }
    }

    validate_article(article, at)
    if not ids.add(article.id) { fail :repeated_id(at) }
  }

  var names = Set<Str>()
  for at, name in request.slots {
    invariant every text: Text {
      names.has(text) == any i in 0..at { request.slots[i] == text }
    }

    if not names.add(name) { fail :repeated_slot(at) }
  }
}

fn validate_article(article: Article, at: Size) fails Problem {
  if article.id.is_empty() { fail :no_id(at) }

  // An article without one of these could repeat an event, or get around its publisher's limit.
  if article.event.is_empty() { fail :no_event(at) }
  if article.publisher.is_empty() { fail :no_publisher(at) }

  // The discount would raise a negative score, and the others can't be ranked.
  if not article.score.is_finite() or article.score < 0.0 { fail :bad_score(at) }
}
