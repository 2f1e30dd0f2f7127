// Compares select with a slow model, which goes slot by slot and judges each whole page afresh.
// That model has no terms. The one in hosts/go/frontpage/model_test.go does.

import random
import /frontpage { select }
import /src/page { Page }
import /src/request { Article, Limit, Pin, Request, Tags, Terms }
import /src/samples { story }

// A request is drawn from a seed, with so few tags and scores that clashes and ties are common.
fn draw_request(seed: u64) -> Request {
  var rng = random.new(seed)
  size = rng.below(12)
  slot_count = rng.below(7)
  Request {
    articles: List.filled_by(size, at => draw_article(edit rng, at, size)),
    slots: List.filled_by(slot_count, slot => "slot {slot}"),
    half_life: 1h,
    publishers: draw_limit(edit rng),
    regions: draw_limit(edit rng),
    topics: draw_limit(edit rng),
    pins: List.filled_by(rng.below(6), _ => Pin {
      article: "{rng.below(size + 1)}",
      slot: "slot {rng.below(slot_count + 1)}",
    }),
    exclusions: draw_ids(edit rng, size),
  }
}

// The same with faulty articles too, in any position. Their ids may be other articles', or new.
fn draw_faulty_request(seed: u64) -> Request {
  var request = draw_request(seed), rng = random.new(~seed)
  size = request.articles.size
  for _ in 0..rng.below(6) {
    var article = draw_article(edit rng, rng.below(size + 1), size)
    if rng.below(6) == 0 { article.id = "" }
    if rng.below(6) == 0 { article.event = "" }
    if rng.below(6) == 0 { article.publisher = "" }
    if rng.below(6) == 0 {
      article.score = [-1.0, F64.infinity(), 0.0 / 0.0][rng.below(3)]
    }

    if rng.below(6) == 0 { article.age = -24h - 1us * rng.below(3) }
    request.articles.insert(rng.below(request.articles.size + 1), article)
  }

  request
}

// The same with terms for about half of the slots.
fn draw_request_with_terms(seed: u64) -> Request {
  var request = draw_faulty_request(seed), rng = random.new(seed +% 1)
  for name in request.slots {
    if rng.below(2) == 0 { continue }
    request.terms[name] = Terms {
      regions: draw_tags(edit rng),
      topics: draw_tags(edit rng),
      greatest_age: if rng.below(3) == 0 { 1h } else { none },
      is_flexible: rng.below(3) == 0,
    }
  }

  request
}

// The same, but about half of the articles also correct an id that's pinned, and most of those are
// about its event.
fn draw_corrected_request(seed: u64) -> Request {
  var request = draw_request_with_terms(seed), rng = random.new(seed +% 2)
  for at in 0..request.articles.size {
    pin = rng.choice(request.pins) else break
    if rng.below(2) == 0 { correct(edit rng, edit request.articles, at, pin.article) }
  }

  request
}

// The same, but an article may also correct one that a pin leads to, so there are chains and rings.
fn draw_chained_request(seed: u64) -> Request {
  var request = draw_request_with_terms(seed), rng = random.new(seed +% 3)
  var ids = request.pins.map(pin => pin.article)
  for _ in 0..request.articles.size {
    id = rng.choice(ids.last_items(2)) else break
    at = rng.below(request.articles.size)
    correct(edit rng, edit request.articles, at, id)
    ids.push(request.articles[at].id)
  }

  request
}

// Has the article at this position correct the id, and usually gives it that id's event.
fn correct(edit rng: random.Rng, edit articles: List<Article>, at: Size, id: Str) {
  articles[at].corrects.push(id)
  if articles.find_where(article => article.id == id) is some(original) and rng.below(4) > 0 {
    articles[at].event = articles[original].event
  }
}

fn draw_tags(edit rng: random.Rng) -> Tags {
  Tags {
    takes: Set.of(List.filled_by([0, 0, 1, 1, 2][rng.below(5)], _ => "{rng.below(3)}")),
    refuses: Set.of(List.filled_by(Int(rng.below(6) == 0), _ => "{rng.below(3)}")),
  }
}

fn draw_article(edit rng: random.Rng, at: Size, size: Size) -> Article {
  Article {
    id: "{at}",
    event: "{rng.below(8)}",
    publisher: "{rng.below(3)}",
    region: "{rng.below(3)}",
    topic: "{rng.below(3)}",
    score: F64(rng.below(5)),
    age: 1h * (rng.below(4) - 1),
    corrects: draw_ids(edit rng, size),
    retracts: draw_ids(edit rng, size),
  }
}

fn draw_ids(edit rng: random.Rng, size: Size) -> List<Text> {
  List.filled_by(if rng.below(8) == 0 { 2 } else { 0 }, _ => "{rng.below(size + 1)}")
}

fn draw_limit(edit rng: random.Rng) -> Limit {
  var limit = Limit {}
  if rng.below(3) > 0 { limit.usual = 1 + rng.below(3) }
  if rng.below(3) == 0 { limit.exceptions["{rng.below(3)}"] = rng.below(4) }
  limit
}

fn is_within(limit: Limit, tags: [Text]) -> Bool {
  tags.all(tag => {
    allowed = if limit.exceptions.has(tag) { limit.exceptions.get(tag) } else { limit.usual }
    tags.count(other => other == tag) <= (allowed else tags.size)
  })
}

fn is_legal(request: Request, page: [Article?]) -> Bool {
  shown = page.filter_map(held => held)
  barred = request.exclusions + request.articles.flat_map(other => other.corrects + other.retracts)
  not shown.any(article => barred.has(article.id))
    and is_within(Limit { usual: 1 }, shown.map(article => article.event))
    and is_within(request.publishers, shown.map(article => article.publisher))
    and is_within(request.regions, shown.map(article => article.region))
    and is_within(request.topics, shown.map(article => article.topic))
}

fn try_placing(request: Request, edit page: List<Article?>, slot: Size, article: Article) {
  if page[slot] is not none { return }
  page[slot] = article
  if not is_legal(request, page) { page[slot] = none }
}

// Drawn ages are whole half-lives, so halving is exact.
fn strongest_first(articles: [Article]) -> List<Article> {
  articles.sorted_by(article => {
    hours = max(article.age / 1h, 0)
    (-article.score / F64(1 << hours), hours, article.id[..])
  })
}

fn standing(request: Request) -> List<Article> {
  var kept = List<Article>()
  for article in request.articles {
    is_faulty = article.id == ""
      or article.event == ""
      or article.publisher == ""
      or not (0.0 <= article.score <= F64.max_value())
      or article.age + 24h < 0s
      or kept.any(earlier => earlier.id == article.id)
    if not is_faulty { kept.push(article) }
  }

  kept
}

// Returns the id of the correction that a pin of this one would move to next.
fn step(request: Request, id: Text) -> Text? {
  if id == ""
      or request.exclusions.has(id)
      or request.articles.any(notice => notice.retracts.has(id)) {
    return none
  }

  newest_first =
    standing(request).sorted_by(article => article.id[..]).sorted_by(article => article.age)
  for article in newest_first {
    is_astray = newest_first.any(other => other.id == id and other.event != article.event)
    if article.corrects.has(id) and not is_astray { return article.id }
  }

  none
}

// Returns the id that a pin of this one asks for. In a ring that's a corrected one, which is
// barred.
fn wanted(request: Request, id: Text) -> Text {
  var path: List<Text> = [id]
  while step(request, path[path.size - 1]) is some(next) and not path.has(next) { path.push(next) }
  path[path.size - 1]
}

fn model_page(request: Request) -> List<Article?> {
  var page = List<Article?>.filled(request.slots.size, none)
  for pin in request.pins {
    for slot, name in request.slots {
      for article in standing(request) {
        if pin.slot == name and wanted(request, pin.article) == article.id {
          try_placing(request, edit page, slot, article)
        }
      }
    }
  }

  for slot in 0..page.size {
    for article in strongest_first(standing(request)) {
      try_placing(request, edit page, slot, article)
    }
  }

  page
}

fn layout(request: Request) -> List<Text?> {
  select(request).slots.map(held => held.map(placed => request.articles[placed.article].id))
}

test "the page is the model's" (seed: u64) {
  request = each(draw_request(seed), draw_faulty_request(seed))
  expect layout(request) == model_page(request).map(held => held.map(article => article.id))
}

test "the page is the model's where pins move" (seed: u64) {
  request = Request {
    ..each(draw_corrected_request(seed), draw_chained_request(seed)),
    terms: Map(),
  }

  expect layout(request) == model_page(request).map(held => held.map(article => article.id))
}

// This doesn't follow the steps. Each version corrects the one before it, and perhaps earlier ones.
test "a pinned story is shown in its latest version, or its pin is a conflict" (seed: u64) {
  var rng = random.new(seed), versions = List<Article>(), age = 1h * (rng.below(20) - 10)
  for at in 0..2 + rng.below(6) {
    age -= each(1us, 1h)
    corrects =
      List.filled_by(at, earlier => "{earlier}").filter(id => id == "{at - 1}" or rng.below(2) == 0)
    versions.push(story("{at}", F64(rng.below(3)), event: "story", age: age, corrects: corrects))
  }

  latest = "{versions.size - 1}"
  is_excluded = each(false, true)
  var request = Request {
    articles: versions,
    slots: ["lead"],
    half_life: 1h,
    pins: [Pin { article: "{rng.below(versions.size)}", slot: "lead" }],
    exclusions: if is_excluded { [latest] } else { [] },
  }

  rng.shuffle(edit request.articles)
  expect layout(request)[0] == if is_excluded { none } else { some(latest) }
  expect select(request).conflicts.size == Int(is_excluded)
}

test "the omissions are all the other articles that stand, strongest first" (seed: u64) {
  request = each(draw_request(seed), draw_faulty_request(seed))
  page = model_page(request)
  others = strongest_first(standing(request)).filter(article => not page.has(article))
  expect select(request).omissions.map(omission => request.articles[omission.article]) == others
}

// Returns the page by its positions and strengths, without the articles that were set aside.
fn outcome(request: Request) -> Page { Page { ..select(request), set_aside: [] } }

test "an article that's set aside changes the page only by what it corrects or retracts" (
  seed: u64,
) {
  request = each(
    draw_faulty_request(seed),
    draw_request_with_terms(seed),
    draw_corrected_request(seed),
    draw_chained_request(seed),
  )

  // Each keeps its notices, and the id that a pin may be reported against, and loses all else.
  var blanked = copy request
  for entry in select(request).set_aside {
    Article { id, corrects, retracts, .. } = request.articles[entry.article]
    blanked.articles[entry.article] = Article { ..story("", 0.0), id, corrects, retracts }
  }

  expect outcome(blanked) == outcome(request)
}

test "the page is the same without the articles that are set aside, if their notices are kept" (
  seed: u64,
) {
  request = each(
    draw_faulty_request(seed),
    draw_request_with_terms(seed),
    draw_corrected_request(seed),
    draw_chained_request(seed),
  )

  // An exclusion would stop a pin from passing, and an id that a standing article corrects needs
  // none.
  still_corrected = standing(request).flat_map(article => article.corrects)
  withdrawn = request.articles.flat_map(
    article => article.corrects.filter(id => not still_corrected.has(id)) + article.retracts
  )
  without = Request {
    ..request,
    articles: standing(request),
    exclusions: request.exclusions + withdrawn,
  }

  expect select(without).set_aside.is_empty() and layout(without) == layout(request)
}

test "the order of the articles doesn't change the page" (seed: u64) {
  with_terms = Request { ..draw_request(seed), terms: draw_request_with_terms(seed).terms }
  request = each(draw_request(seed), with_terms)
  var shuffled = copy request, rng = random.new(seed)
  rng.shuffle(edit shuffled.articles)
  expect layout(shuffled) == layout(request)
}

// Waiting discounts every article by the same factor, so it can't change which is stronger.
test "the page is the same however long all of its articles have waited" (seed: u64, wait: u16) {
  request = draw_request(seed)
  var later = copy request

  // The middle range is where strengths lose their digits, and then become zero.
  half_lives = each(Int(wait), 1060 + Int(wait) % 30, 100_000_000)
  for edit article in later.articles {
    article.age = max(article.age, 0s) + request.half_life * half_lives
  }

  expect layout(later) == layout(request)
}

test "pinning a whole page gives that page, with no conflict" (seed: u64) {
  var request = draw_request(seed)
  page = layout(request)
  request.pins = []
  for slot, held in reverse page {
    if held is some(article) {
      request.pins.push(Pin { article, slot: request.slots[slot] })
    }
  }

  expect layout(request) == page and select(request).conflicts.is_empty()
}

test "a pin that passes gives the answer that a pin of its correction would" (seed: u64) {
  request = each(draw_corrected_request(seed), draw_chained_request(seed))
  page = select(request)
  var repinned = copy request
  for entry in page.passed {
    repinned.pins[entry.pin].article = request.articles[entry.correction].id
  }

  expect outcome(repinned) == Page { ..outcome(request), passed: [] }
}

test "a pin that stops at a correction is told what a pin of that correction would be" (seed: u64) {
  request = each(draw_corrected_request(seed), draw_chained_request(seed))
  for at, conflict in select(request).conflicts {
    named = request.pins[conflict.pin].article
    last = wanted(request, named)
    if last == named or step(request, last) is not none {
      expect conflict.correction is none
      continue
    }

    var repinned = copy request
    repinned.pins[conflict.pin].article = last
    expect conflict.correction.map(refused => request.articles[refused.article].id) == last
    expect conflict.correction?.reasons == select(repinned).conflicts[at].reasons
  }
}

// This is what a caller gets by splitting empty fields, wherever a request has a list of ids.
test "blank pins, notices and exclusions add only the blank pins' conflicts" (seed: u64) {
  request = each(draw_request_with_terms(seed), draw_chained_request(seed))
  var blank = copy request, rng = random.new(seed)
  for edit article in blank.articles {
    if rng.below(2) == 0 { article.corrects.push("") }
    if rng.below(40) == 0 { article.retracts.push("") }
  }

  if rng.below(8) == 0 { blank.exclusions.push("") }
  for slot in request.slots {
    blank.pins.insert(rng.below(blank.pins.size + 1), Pin { article: "", slot })
  }

  (page, plain) = (select(blank), select(request))
  expect page.slots == plain.slots and page.omissions == plain.omissions
  expect page.conflicts.size == plain.conflicts.size + request.slots.size
}

fn meets(article: Article, terms: Terms) -> Bool {
  [(terms.regions, article.region), (terms.topics, article.topic)].all(
    ((tags, tag)) => not tags.refuses.has(tag) and (tags.takes.size == 0 or tags.takes.has(tag))
  ) and article.age <= (terms.greatest_age else article.age)
}

test "whatever the terms, the page is legal and wastes no slot" (seed: u64) {
  request = each(draw_request_with_terms(seed), draw_corrected_request(seed))
  answer = select(request)
  page = answer.slots.map(held => held.map(placed => request.articles[placed.article]))
  expect is_legal(request, page)

  for slot, name in request.slots {
    terms = request.terms.get(name) else Terms {}
    is_unmet = page[slot] is some(article) and not meets(article, terms)
    expect answer.unmet.has(slot) == is_unmet
    expect not is_unmet or terms.is_flexible or answer.slots[slot]?.is_pinned == true

    for article in standing(request) {
      var added = copy page
      if terms.is_flexible or meets(article, terms) {
        try_placing(request, edit added, slot, article)
      }

      expect added == page
    }
  }
}

test "terms never move a pin, or change what's reported of it" (seed: u64) {
  with_terms = select(draw_request_with_terms(seed))
  without = select(draw_faulty_request(seed))
  expect with_terms.conflicts == without.conflicts and with_terms.passed == without.passed
  for slot, held in without.slots {
    if held?.is_pinned == true or with_terms.slots[slot]?.is_pinned == true {
      expect with_terms.slots[slot] == held
    }
  }
}

test "terms that ask for nothing change nothing" (seed: u64, is_flexible: Bool) {
  request = draw_faulty_request(seed)
  blank = Request { ..request, terms: Map.of(request.slots, name => (name, Terms { is_flexible })) }
  expect layout(blank) == layout(request) and select(blank).omissions == select(request).omissions
}

test "the drawn requests reach every kind of reason and of fault" {
  has_terms = each(false, true)
  var kinds = Set<Text>()
  for seed in 0..300 {
    page = select(
      if has_terms { draw_request_with_terms(u64(seed)) } else { draw_faulty_request(u64(seed)) }
    )
    reasons =
      page.omissions.flat_map(each => each.reasons) + page.conflicts.flat_map(each => each.reasons)
    for reason in reasons {
      kinds.add(if reason is :limit_reached(facet, _) { facet.name } else { "{reason}".cut('(').0 })
    }

    for entry in page.set_aside { kinds.extend(entry.faults.map(fault => "{fault}")) }
  }

  expect kinds.size == 13 + 6 + 2 * Int(has_terms)
}
