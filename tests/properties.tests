// What has to hold of select's answer to any drawn request. Most of these tests change the request,
// and compare the two answers, which a claim about one call doesn't do.

import random
import /frontpage { select }
import /src/page { Page }
import /src/request { Article, Pin, Request, Terms }
import /src/samples { story }
import ./draws {
  draw_chained_request, draw_corrected_request, draw_faulty_request, draw_request,
  draw_request_with_terms,
}
import ./helpers { layout }
import ./model

// Returns the page by its positions and strengths, without the articles that were set aside.
fn outcome(request: Request) -> Page { Page { ..select(request), set_aside: [] } }

fn meets(article: Article, terms: Terms) -> Bool {
  [(terms.regions, article.region), (terms.topics, article.topic)].all(
    ((tags, tag)) => not tags.refuses.has(tag) and (tags.takes.size == 0 or tags.takes.has(tag))
  ) and article.age <= (terms.greatest_age else article.age)
}

test "an article that's set aside changes the page only by what it corrects or retracts" (
  seed: u64,
) {
  request = each(
    draw_faulty_request(seed),
    draw_request_with_terms(seed),
    draw_corrected_request(seed),
    draw_chained_request(seed),
  )

  // Each keeps its notices, and the id that a pin may be reported against, and loses all else.
  var blanked = copy request
  for entry in select(request).set_aside {
    Article { id, corrects, retracts, .. } = request.articles[entry.article]
    blanked.articles[entry.article] = Article { ..story("", 0.0), id, corrects, retracts }
  }

  expect outcome(blanked) == outcome(request)
}

test "the page is the same without the articles that are set aside, if their notices are kept" (
  seed: u64,
) {
  request = each(
    draw_faulty_request(seed),
    draw_request_with_terms(seed),
    draw_corrected_request(seed),
    draw_chained_request(seed),
  )

  // An exclusion would stop a pin from passing, and an id that a standing article corrects needs
  // none.
  still_corrected = model.standing(request).flat_map(article => article.corrects)
  withdrawn = request.articles.flat_map(
    article => article.corrects.filter(id => not still_corrected.has(id)) + article.retracts
  )
  without = Request {
    ..request,
    articles: model.standing(request),
    exclusions: request.exclusions + withdrawn,
  }

  expect select(without).set_aside.is_empty() and layout(without) == layout(request)
}

test "the order of the articles doesn't change the page" (seed: u64) {
  with_terms = Request { ..draw_request(seed), terms: draw_request_with_terms(seed).terms }
  request = each(draw_request(seed), with_terms)
  var shuffled = copy request, rng = random.new(seed)
  rng.shuffle(edit shuffled.articles)
  expect layout(shuffled) == layout(request)
}

// Waiting discounts every article by the same factor, so it can't change which is stronger.
test "the page is the same however long all of its articles have waited" (seed: u64, wait: u16) {
  request = draw_request(seed)
  var later = copy request

  // The middle range is where strengths lose their digits, and then become zero.
  half_lives = each(Int(wait), 1060 + Int(wait) % 30, 100_000_000)
  for edit article in later.articles {
    article.age = max(article.age, 0s) + request.half_life * half_lives
  }

  expect layout(later) == layout(request)
}

test "pinning a whole page gives that page, with no conflict" (seed: u64) {
  var request = draw_request(seed)
  page = layout(request)
  request.pins = []
  for slot, article in reverse page {
    if article != "-" {
      request.pins.push(Pin { article, slot: request.slots[slot] })
    }
  }

  expect layout(request) == page and select(request).conflicts.is_empty()
}

// This doesn't follow the steps. Each version corrects the one before it, and perhaps earlier ones.
test "a pinned story is shown in its latest version, or its pin is a conflict" (seed: u64) {
  var rng = random.new(seed), versions = List<Article>(), age = 1h * (rng.below(20) - 10)
  for at in 0..2 + rng.below(6) {
    age -= each(1us, 1h)
    corrects =
      List.filled_by(at, earlier => "{earlier}").filter(id => id == "{at - 1}" or rng.below(2) == 0)
    versions.push(story("{at}", F64(rng.below(3)), event: "story", age: age, corrects: corrects))
  }

  latest = "{versions.size - 1}"
  is_excluded = each(false, true)
  var request = Request {
    articles: versions,
    slots: ["lead"],
    half_life: 1h,
    pins: [Pin { article: "{rng.below(versions.size)}", slot: "lead" }],
    exclusions: if is_excluded { [latest] } else { [] },
  }

  rng.shuffle(edit request.articles)
  expect layout(request)[0] == if is_excluded { "-" } else { latest }
  expect select(request).conflicts.size == Int(is_excluded)
}

test "a pin that passes gives the answer that a pin of its correction would" (seed: u64) {
  request = each(draw_corrected_request(seed), draw_chained_request(seed))
  page = select(request)
  var repinned = copy request
  for entry in page.passed {
    repinned.pins[entry.pin].article = request.articles[entry.correction].id
  }

  expect outcome(repinned) == Page { ..outcome(request), passed: [] }
}

test "a pin that stops at a correction is told what a pin of that correction would be" (seed: u64) {
  request = each(draw_corrected_request(seed), draw_chained_request(seed))
  for at, conflict in select(request).conflicts {
    named = request.pins[conflict.pin].article
    last = model.wanted(request, named)
    if last == named or model.step(request, last) is not none {
      expect conflict.correction is none
      continue
    }

    var repinned = copy request
    repinned.pins[conflict.pin].article = last
    expect conflict.correction.map(refused => request.articles[refused.article].id) == last
    expect conflict.correction?.reasons == select(repinned).conflicts[at].reasons
  }
}

// This is what a caller gets by splitting empty fields, wherever a request has a list of ids.
test "blank pins, notices and exclusions add only the blank pins' conflicts" (seed: u64) {
  request = each(draw_request_with_terms(seed), draw_chained_request(seed))
  var blank = copy request, rng = random.new(seed)
  for edit article in blank.articles {
    if rng.below(2) == 0 { article.corrects.push("") }
    if rng.below(40) == 0 { article.retracts.push("") }
  }

  if rng.below(8) == 0 { blank.exclusions.push("") }
  for slot in request.slots {
    blank.pins.insert(rng.below(blank.pins.size + 1), Pin { article: "", slot })
  }

  (page, plain) = (select(blank), select(request))
  expect page.slots == plain.slots and page.omissions == plain.omissions
  expect page.conflicts.size == plain.conflicts.size + request.slots.size
}

test "whatever the terms, the page is legal and wastes no slot" (seed: u64) {
  request = each(draw_request_with_terms(seed), draw_corrected_request(seed))
  answer = select(request)
  page = answer.slots.map(held => held.map(placed => request.articles[placed.article]))
  expect model.is_legal(request, page)

  for slot, name in request.slots {
    terms = request.terms.get(name) else Terms {}
    is_unmet = page[slot] is some(article) and not meets(article, terms)
    expect answer.unmet.has(slot) == is_unmet
    expect not is_unmet or terms.is_flexible or answer.slots[slot]?.is_pinned == true

    for article in model.standing(request) {
      var added = copy page
      if terms.is_flexible or meets(article, terms) {
        model.try_placing(request, edit added, slot, article)
      }

      expect added == page
    }
  }
}

test "terms never move a pin, or change what's reported of it" (seed: u64) {
  with_terms = select(draw_request_with_terms(seed))
  without = select(draw_faulty_request(seed))
  expect with_terms.conflicts == without.conflicts and with_terms.passed == without.passed
  for slot, held in without.slots {
    if held?.is_pinned == true or with_terms.slots[slot]?.is_pinned == true {
      expect with_terms.slots[slot] == held
    }
  }
}

test "terms that ask for nothing change nothing" (seed: u64, is_flexible: Bool) {
  request = draw_faulty_request(seed)
  blank = Request { ..request, terms: Map.of(request.slots, name => (name, Terms { is_flexible })) }
  expect layout(blank) == layout(request) and select(blank).omissions == select(request).omissions
}
