// Draws requests from seeds, for model.tests and properties.tests. They have so few tags and scores
// that clashes and ties are common.

import random
import /frontpage { select }
import /src/page { Fault, Reason }
import /src/request { Article, Limit, Pin, Request, Tags, Terms }

// Returns a request with limits, notices, pins and exclusions, but no faulty article and no terms.
pub fn draw_request(seed: u64) -> Request {
  var rng = random.new(seed)
  size = rng.below(12)
  slot_count = rng.below(7)
  Request {
    articles: List.filled_by(size, at => draw_article(edit rng, at, size)),
    slots: List.filled_by(slot_count, slot => "slot {slot}"),
    half_life: 1h,
    publishers: draw_limit(edit rng),
    regions: draw_limit(edit rng),
    topics: draw_limit(edit rng),
    pins: List.filled_by(rng.below(6), _ => Pin {
      article: "{rng.below(size + 1)}",
      slot: "slot {rng.below(slot_count + 1)}",
    }),
    exclusions: draw_ids(edit rng, size),
  }
}

// Adds faulty articles to draw_request's, in any position. Their ids may be others', or new.
pub fn draw_faulty_request(seed: u64) -> Request {
  var request = draw_request(seed), rng = random.new(~seed)
  size = request.articles.size
  for _ in 0..rng.below(6) {
    var article = draw_article(edit rng, rng.below(size + 1), size)
    if rng.below(6) == 0 { article.id = "" }
    if rng.below(6) == 0 { article.event = "" }
    if rng.below(6) == 0 { article.publisher = "" }
    if rng.below(6) == 0 {
      article.score = [-1.0, F64.infinity(), 0.0 / 0.0][rng.below(3)]
    }

    if rng.below(6) == 0 { article.age = -24h - 1us * rng.below(3) }
    request.articles.insert(rng.below(request.articles.size + 1), article)
  }

  request
}

// Gives terms to about half of draw_faulty_request's slots.
pub fn draw_request_with_terms(seed: u64) -> Request {
  var request = draw_faulty_request(seed), rng = random.new(seed +% 1)
  for name in request.slots {
    if rng.below(2) == 0 { continue }
    request.terms[name] = Terms {
      regions: draw_tags(edit rng),
      topics: draw_tags(edit rng),
      greatest_age: if rng.below(3) == 0 { 1h } else { none },
      is_flexible: rng.below(3) == 0,
    }
  }

  request
}

// Has about half of draw_request_with_terms's articles correct an id that's pinned. Most of those
// are about its event.
pub fn draw_corrected_request(seed: u64) -> Request {
  var request = draw_request_with_terms(seed), rng = random.new(seed +% 2)
  for at in 0..request.articles.size {
    pin = rng.choice(request.pins) else break
    if rng.below(2) == 0 { correct(edit rng, edit request.articles, at, pin.article) }
  }

  request
}

// Has draw_request_with_terms's articles correct pinned ids and then each other, so that there are
// chains and rings.
pub fn draw_chained_request(seed: u64) -> Request {
  var request = draw_request_with_terms(seed), rng = random.new(seed +% 3)
  var ids = request.pins.map(pin => pin.article)
  for _ in 0..request.articles.size {
    id = rng.choice(ids.last_items(2)) else break
    at = rng.below(request.articles.size)
    correct(edit rng, edit request.articles, at, id)
    ids.push(request.articles[at].id)
  }

  request
}

// Has the article at this position correct the id, and usually gives it that id's event.
fn correct(edit rng: random.Rng, edit articles: List<Article>, at: Size, id: Str) {
  articles[at].corrects.push(id)
  if articles.find_where(article => article.id == id) is some(original) and rng.below(4) > 0 {
    articles[at].event = articles[original].event
  }
}

fn draw_tags(edit rng: random.Rng) -> Tags {
  Tags {
    takes: Set.of(List.filled_by([0, 0, 1, 1, 2][rng.below(5)], _ => "{rng.below(3)}")),
    refuses: Set.of(List.filled_by(Int(rng.below(6) == 0), _ => "{rng.below(3)}")),
  }
}

fn draw_article(edit rng: random.Rng, at: Size, size: Size) -> Article {
  Article {
    id: "{at}",
    event: "{rng.below(8)}",
    publisher: "{rng.below(3)}",
    region: "{rng.below(3)}",
    topic: "{rng.below(3)}",
    score: F64(rng.below(5)),
    age: 1h * (rng.below(4) - 1),
    corrects: draw_ids(edit rng, size),
    retracts: draw_ids(edit rng, size),
  }
}

fn draw_ids(edit rng: random.Rng, size: Size) -> List<Text> {
  List.filled_by(if rng.below(8) == 0 { 2 } else { 0 }, _ => "{rng.below(size + 1)}")
}

fn draw_limit(edit rng: random.Rng) -> Limit {
  var limit = Limit {}
  if rng.below(3) > 0 { limit.usual = 1 + rng.below(3) }
  if rng.below(3) == 0 { limit.exceptions["{rng.below(3)}"] = rng.below(4) }
  limit
}

fn kind_of(reason: Reason) -> Text {
  if reason is :limit_reached(facet, _) { return "{facet.name}_limit" }
  "{reason}".cut('(').0.trim_prefix(":")
}

test "the drawn requests reach every kind of reason and of fault" {
  has_terms = each(false, true)
  var kinds = Set<Text>(), faults = List<Fault>()
  for seed in 0..300 {
    page = select(
      if has_terms { draw_request_with_terms(u64(seed)) } else { draw_faulty_request(u64(seed)) }
    )
    reasons =
      page.omissions.flat_map(each => each.reasons) + page.conflicts.flat_map(each => each.reasons)
    kinds.extend(reasons.map(kind_of))
    for entry in page.set_aside { faults.extend(entry.faults) }
  }

  var expected = Set<Text>()
  expected.extend(["retracted", "corrected", "excluded", "same_event", "page_full"])
  expected.extend(["publisher_limit", "region_limit", "topic_limit"])
  expected.extend(["unknown_article", "set_aside", "unknown_slot"])
  expected.extend(["slot_taken", "pinned_elsewhere"])
  if has_terms { expected.extend(["no_slot", "place_kept"]) }
  expect kinds == expected
  expect Fault.all.all(fault => faults.has(fault))
}
