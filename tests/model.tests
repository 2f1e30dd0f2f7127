// Compares select with a slow model, which goes slot by slot and judges each whole page afresh.
// That model has no terms. The one in hosts/go/frontpage/model_test.go does.

import /frontpage { select }
import /src/request { Article, Limit, Request }
import ./draws { draw_chained_request, draw_corrected_request, draw_faulty_request, draw_request }
import ./helpers { layout }

fn is_within(limit: Limit, tags: [Text]) -> Bool {
  tags.all(tag => {
    allowed = if limit.exceptions.has(tag) { limit.exceptions.get(tag) } else { limit.usual }
    tags.count(other => other == tag) <= (allowed else tags.size)
  })
}

pub fn is_legal(request: Request, page: [Article?]) -> Bool {
  shown = page.filter_map(held => held)
  barred = request.exclusions + request.articles.flat_map(other => other.corrects + other.retracts)
  not shown.any(article => barred.has(article.id))
    and is_within(Limit { usual: 1 }, shown.map(article => article.event))
    and is_within(request.publishers, shown.map(article => article.publisher))
    and is_within(request.regions, shown.map(article => article.region))
    and is_within(request.topics, shown.map(article => article.topic))
}

pub fn try_placing(request: Request, edit page: List<Article?>, slot: Size, article: Article) {
  if page[slot] is not none { return }
  page[slot] = article
  if not is_legal(request, page) { page[slot] = none }
}

// Drawn ages are whole half-lives, so halving is exact.
fn strongest_first(articles: [Article]) -> List<Article> {
  articles.sorted_by(article => {
    hours = max(article.age / 1h, 0)
    (-article.score / F64(1 << hours), hours, article.id[..])
  })
}

pub fn standing(request: Request) -> List<Article> {
  var kept = List<Article>()
  for article in request.articles {
    is_faulty = article.id == ""
      or article.event == ""
      or article.publisher == ""
      or not (0.0 <= article.score <= F64.max_value())
      or article.age + 24h < 0s
      or kept.any(earlier => earlier.id == article.id)
    if not is_faulty { kept.push(article) }
  }

  kept
}

// Returns the id of the correction that a pin of this one would move to next.
pub fn step(request: Request, id: Text) -> Text? {
  if id == ""
      or request.exclusions.has(id)
      or request.articles.any(notice => notice.retracts.has(id)) {
    return none
  }

  newest_first =
    standing(request).sorted_by(article => article.id[..]).sorted_by(article => article.age)
  for article in newest_first {
    is_astray = newest_first.any(other => other.id == id and other.event != article.event)
    if article.corrects.has(id) and not is_astray { return article.id }
  }

  none
}

// Returns the id that a pin of this one asks for. In a ring that's a corrected one, which is
// barred.
pub fn wanted(request: Request, id: Text) -> Text {
  var path: List<Text> = [id]
  while step(request, path[path.size - 1]) is some(next) and not path.has(next) { path.push(next) }
  path[path.size - 1]
}

fn model_page(request: Request) -> List<Article?> {
  var page = List<Article?>.filled(request.slots.size, none)
  for pin in request.pins {
    for slot, name in request.slots {
      for article in standing(request) {
        if pin.slot == name and wanted(request, pin.article) == article.id {
          try_placing(request, edit page, slot, article)
        }
      }
    }
  }

  for slot in 0..page.size {
    for article in strongest_first(standing(request)) {
      try_placing(request, edit page, slot, article)
    }
  }

  page
}

fn model_layout(request: Request) -> List<Text> {
  model_page(request).map(held => held.map(article => article.id) else "-")
}

test "the page is the model's" (seed: u64) {
  request = each(draw_request(seed), draw_faulty_request(seed))
  expect layout(request) == model_layout(request)
}

test "the page is the model's where pins move" (seed: u64) {
  request = Request {
    ..each(draw_corrected_request(seed), draw_chained_request(seed)),
    terms: Map(),
  }

  expect layout(request) == model_layout(request)
}

test "the omissions are all the other articles that stand, strongest first" (seed: u64) {
  request = each(draw_request(seed), draw_faulty_request(seed))
  page = model_page(request)
  others = strongest_first(standing(request)).filter(article => not page.has(article))
  expect select(request).omissions.map(omission => request.articles[omission.article]) == others
}
