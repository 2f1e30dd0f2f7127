// Finds the faulty articles, so that the page can be made from the rest.

import ./page { Fault, SetAside }
import ./promises {
  are_all_that_stand, has_true_faults, is_sound, sets_aside_the_faulty, standing_position, stands,
  times_set_aside,
}
import ./request { Article, Request }

// Feeds get time zones wrong, so an article may be dated this far ahead and still count as new.
const furthest_ahead = 24h

// The positions of the articles that stand, in order and by their ids.
pub data Standing { positions: List<Size>, by_id: Map<Str, Size> }

pub spec fn Standing.is_for(self, request: Request) -> Bool {
  are_all_that_stand(request, @positions)
    and every id: Text { @by_id.get(id) == standing_position(request, id) }
}

// Returns the articles that stand, and those that are set aside.
pub fn screen(request: Request) -> (Standing, List<SetAside>) {
  claim result.0.is_for(request)
  claim sets_aside_the_faulty(request, result.1) and has_true_faults(request, result.1)

  var positions = List<Size>(), by_id = Map<Str, Size>(), set_aside = List<SetAside>()
  for at, article in request.articles {
    // An id is taken once a sound copy has been met, since the first such copy stands.
    invariant every id: Text {
      by_id.has(id) == any i in 0..at { request.articles[i].id == id and stands(request, i) }
    }

    invariant every i in 0..at {
      if is_sound(request.articles[i]) { by_id.has(request.articles[i].id) }
    }

    invariant every id: Text {
      if by_id.get(id) is some(i) { stands(request, i) and request.articles[i].id == id }
    }

    invariant has_true_faults(request, set_aside)
    invariant every i in 0..request.articles.size {
      times_set_aside(set_aside, i) == Int(i < at and not stands(request, i))
    }

    // A faulty copy doesn't take its id, so it can't cost a later sound copy its place.
    var faults = own_faults(article)
    if by_id.has(article.id) { faults.push(:repeated_id) }

    if faults.is_empty() {
      by_id[article.id] = at
      positions.push(at)
    } else {
      set_aside.push(SetAside { article: at, faults })
    }
  }

  (Standing { positions, by_id }, set_aside)
}

// Returns the faults that an article has whatever else is in the request.
fn own_faults(article: Article) -> List<Fault> {
  claim result.is_empty() == is_sound(article)

  var faults = List<Fault>()
  if article.id.is_empty() { faults.push(:no_id) }

  // An article without one of these could repeat an event, or get around its publisher's limit.
  if article.event.is_empty() { faults.push(:no_event) }
  if article.publisher.is_empty() { faults.push(:no_publisher) }

  // The discount would raise a negative score, and the others can't be ranked.
  if not article.score.is_finite() or article.score < 0.0 { faults.push(:bad_score) }

  // It would keep its full score until its date came.
  if article.age < -furthest_ahead { faults.push(:postdated) }
  faults
}
