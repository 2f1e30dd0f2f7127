// Which articles have faults, and which stand.

part of promises

// Nothing is wrong with the article by itself.
pub spec fn is_sound(article: Article) -> Bool {
  article.id != ""
    and article.event != ""
    and article.publisher != ""
    and article.score.is_finite()
    and article.score >= 0.0
    and article.age >= -24h
}

// The article at this position is the first sound one with its id, so it isn't set aside.
pub spec fn stands(request: Request, at: Int) -> Bool {
  0 <= at < request.articles.size and is_sound(request.articles[at]) and every earlier in 0..at {
    request.articles[earlier].id != request.articles[at].id
      or not is_sound(request.articles[earlier])
  }
}

// The article that stands under the id.
pub spec fn standing_under(request: Request, id: Str) -> Article? {
  request.articles.first_where(each => each.id == id and is_sound(each))
}

// The position of the article that stands under the id.
pub spec fn standing_position(request: Request, id: Str) -> Int? {
  request.articles.find_where(each => each.id == id and is_sound(each))
}

// These are the positions of the articles that stand, each once and in order.
pub spec fn are_all_that_stand(request: Request, positions: [Size]) -> Bool {
  (every at in positions { stands(request, at) })
    and (every at in 0..request.articles.size {
      if stands(request, at) { positions.any(each => each == at) }
    })
    and every j in 0..positions.size {
      every i in 0..j { positions[i] < positions[j] }
    }
}

pub spec fn has_fault(request: Request, at: Int, fault: Fault) -> Bool {
  article = request.articles.get(at) else return false
  match fault {
    :no_id => article.id == ""
    :no_event => article.event == ""
    :no_publisher => article.publisher == ""
    :bad_score => not (article.score.is_finite() and article.score >= 0.0)
    :postdated => article.age < -24h
    :repeated_id => any earlier in 0..at {
      request.articles[earlier].id == article.id and stands(request, earlier)
    }
  }
}

pub spec fn times_set_aside(set_aside: [SetAside], article: Int) -> Int {
  set_aside.count(entry => entry.article == article)
}
