// What becomes of a pin whose article is corrected or retracted.

import /frontpage { select }
import /src/page { Placement, Reason }
import /src/request { Article, Limit, Request, Terms }
import /src/samples { story }
import ./helpers {
  conflicts, faulty, layout, lead_and_side, left_off, only, passed, pinned_slots, stopped,
  with_pins,
}

// The article a is pinned to lead, and these follow it, b and c in the input.
fn pinned_lead(more: [Article]) -> Request {
  articles = [story("a", 90.0, age: 3h), story("b", 80.0), story("c", 70.0)] + more
  with_pins(lead_and_side(articles), [("a", "lead")])
}

// Returns an article with the event and the publisher of a. It corrects a, or else the ids given.
fn correction(id: Str, of: List<Text> = ["a"], age: Duration = 0s, score: F64 = 5.0) -> Article {
  story(id, score, event: "a", publisher: "a", age: age, corrects: of)
}

// Both a2 and the later a3 correct the pinned lead.
fn corrected_twice(more: [Article] = []) -> Request {
  pinned_lead([correction("a2", age: 2h), correction("a3", age: 1h)] + more)
}

// The rest find an article by its id, so that no test counts positions.
fn Request.position_of(self, id: Str) -> Size {
  @articles.find_where(article => article.id == id) else panic("no article has that id")
}

fn Request.article(self, id: Str) -> edit Article { @articles[@position_of(id)] }
fn Request.remove_article(edit self, id: Str) { _ = @articles.remove(@position_of(id)) }
fn Request.corrected_by(self, id: Str) -> Reason { :corrected(@position_of(id)) }
fn Request.retracted_by(self, id: Str) -> Reason { :retracted(@position_of(id)) }

// A pin that passes.

test "a pin passes to the correction, whatever its score" {
  var request = pinned_lead([correction("a2")])
  request.article("a").age = 0s
  expect layout(request) == ["a2", "b"] and pinned_slots(request) == [true, false]
  expect select(request).slots[0]?.strength == 5.0
  expect passed(request) == [(0, "a2")] and conflicts(request) == []
  expect left_off(request)
    == [("a", [request.corrected_by("a2"), :same_event(0)]), ("c", [:page_full])]
}

test "a pin passes though the original has left the feed, or is set aside" {
  var request = pinned_lead([correction("a2")])
  is_gone = each(true, false)
  if is_gone { request.remove_article("a") } else { request.article("a").score = -1.0 }
  expect layout(request) == ["a2", "b"] and pinned_slots(request) == [true, false]
  expect passed(request) == [(0, "a2")] and conflicts(request) == []
  expect left_off(request) == [("c", [:page_full])]
  expect faulty(request) == if is_gone { [] } else { [(0, [:bad_score])] }
}

test "a pin that passes keeps its place in the order of the pins" {
  first = with_pins(pinned_lead([correction("a2")]), [("a", "lead"), ("b", "lead")])
  expect layout(first) == ["a2", "b"] and pinned_slots(first) == [true, false]
  expect passed(first) == [(0, "a2")] and conflicts(first) == [(1, [:slot_taken(0)])]

  second = with_pins(pinned_lead([correction("a2")]), [("b", "lead"), ("a", "lead")])
  expect layout(second) == ["b", "c"] and pinned_slots(second) == [true, false]
  expect passed(second) == []
    and conflicts(second) == [(1, [second.corrected_by("a2"), :slot_taken(0)])]
}

test "a pin passes whatever the slot's terms" {
  var request = pinned_lead([correction("a2")])
  request.terms["lead"] = Terms { topics: only(["sport"]) }
  for edit article in request.articles { article.topic = "politics" }
  expect layout(request) == ["a2", "b"] and pinned_slots(request) == [true, false]
  expect select(request).unmet == [0] and passed(request) == [(0, "a2")]
}

test "pins that agree on a slot's article are no conflict, and each that passed is listed" {
  request = with_pins(pinned_lead([correction("a2")]), [
    ("a2", "lead"),
    ("a", "lead"),
    ("a", "lead"),
    ("a2", "lead"),
  ])
  expect layout(request) == ["a2", "b"] and conflicts(request) == []
  expect passed(request) == [(1, "a2"), (2, "a2")]
}

test "a correction takes one slot, however many pins ask for it" {
  twice = with_pins(pinned_lead([correction("a2")]), [("a", "lead"), ("a", "side"), ("a2", "side")])
  expect layout(twice) == ["a2", "b"] and passed(twice) == [(0, "a2")]
  expect conflicts(twice)
    == [(1, [twice.corrected_by("a2"), :same_event(0)]), (2, [:pinned_elsewhere(0)])]

  elsewhere = with_pins(pinned_lead([correction("a2")]), [("a2", "side"), ("a", "lead")])
  expect layout(elsewhere) == ["b", "a2"] and passed(elsewhere) == []
  expect conflicts(elsewhere) == [(1, [elsewhere.corrected_by("a2"), :same_event(1)])]
}

// Which correction a step goes to.

test "a pin passes to the newest correction, and the others compete" {
  corrections = [correction("a2", age: 2h, score: 60.0), correction("a3", age: 1h, score: 10.0)]
  request = with_pins(pinned_lead(corrections), [("a", "side")])
  expect layout(request) == ["b", "a3"] and pinned_slots(request) == [false, true]
  expect passed(request) == [(0, "a3")] and conflicts(request) == []
  expect left_off(request).last() == ("a2", [:same_event(1), :page_full])
}

test "of two corrections that are equally new, a pin passes to the one whose id sorts first" {
  corrections = [correction("a2", age: 1h, score: 60.0), correction("a3", age: 1h, score: 10.0)]
  request = with_pins(pinned_lead(each(corrections, corrections.reversed())), [("a", "side")])
  expect layout(request) == ["b", "a2"] and passed(request) == [(0, "a2")]
}

test "of two corrections that are dated ahead, a pin passes to the later" {
  request = pinned_lead([correction("a2", age: -2h), correction("a3", age: -3h)])
  expect layout(request) == ["a3", "b"] and passed(request) == [(0, "a3")]
  expect select(request).slots[0]
    == Placement { article: request.position_of("a3"), strength: 5.0, is_pinned: true }
}

test "a pin passes to a correction about the same event, whoever published it" {
  request = pinned_lead([
    story("a2", 60.0, event: "a", publisher: each("a", "a2"), age: 1h, corrects: ["a"]),
    story("x", 0.0, publisher: each("x", "a"), corrects: ["a"]),
  ])
  expect layout(request) == ["a2", "b"] and pinned_slots(request) == [true, false]
  expect passed(request) == [(0, "a2")] and conflicts(request) == []
}

test "a correction about another event bars the pinned article, and doesn't take its pin" {
  request = pinned_lead([story("x", 0.0, corrects: ["a"])])
  expect layout(request) == ["b", "c"] and passed(request) == []
  expect conflicts(request) == [(0, [request.corrected_by("x")])] and stopped(request) == []
}

test "a correction about any event takes the pin of an id that no article stands under" {
  var request =
    pinned_lead([correction("a2", age: 1h, score: 60.0), story("x", 0.0, corrects: ["a"])])
  if each(true, false) { request.remove_article("a") } else { request.article("a").score = -1.0 }
  expect layout(request) == ["x", "b"] and passed(request) == [(0, "x")]
}

test "a pin skips a correction that's set aside" {
  var request = corrected_twice()
  request.article("a3").score = -1.0
  expect layout(request) == ["a2", "b"] and passed(request) == [(0, "a2")]
}

test "a pin passes to a correction that's dated before its original, and its own publisher counts" {
  var request = pinned_lead([correction("a2", age: 6h)])
  request.article("a2").publisher = "b"
  request.publishers.usual = 1
  expect layout(request) == ["a2", "c"] and pinned_slots(request) == [true, false]
  expect select(request).slots[0]?.strength == 2.5 and passed(request) == [(0, "a2")]
  expect left_off(request).has(("b", [:limit_reached(:publisher, [0])]))
}

test "a correction that's fetched twice takes a pin only if its first copy names the original" {
  (unlinked, linked) = (correction("a2", of: []), correction("a2"))
  request = pinned_lead([unlinked, linked])
  second_copy = request.position_of("a2") + 1
  expect faulty(request) == [(second_copy, [:repeated_id])]
  expect layout(request) == ["b", "c"] and left_off(request).has(("a2", [:page_full]))
  expect conflicts(request) == [(0, [:corrected(second_copy)])] and stopped(request) == []

  swapped = pinned_lead([linked, unlinked])
  expect layout(swapped) == ["a2", "b"] and pinned_slots(swapped) == [true, false]
  expect passed(swapped) == [(0, "a2")]
}

// Chains, forks and rings.

test "a pin passes to a correction's correction, whether or not that names the original too" {
  latest = story("a3", 1.0, event: "a", corrects: each(["a2"], ["a2", "a"]))
  request = pinned_lead([correction("a2"), latest])
  expect layout(request) == ["a3", "b"] and passed(request) == [(0, "a3")]
}

test "a pin follows a chain of corrections to its end, and is listed once" {
  request = pinned_lead([correction("a2", age: 1h), correction("a3", of: ["a2"])])
  expect layout(request) == ["a3", "b"] and pinned_slots(request) == [true, false]
  expect passed(request) == [(0, "a3")] and conflicts(request) == []
}

test "a correction that's set aside is no link in a chain" {
  var request = pinned_lead([correction("a2", score: -1.0), correction("a3", of: ["a2"])])
  expect faulty(request) == [(request.position_of("a2"), [:bad_score])]
  expect layout(request) == ["b", "c"]
  expect conflicts(request) == [(0, [request.corrected_by("a2")])] and stopped(request) == []

  request.article("a3").corrects.push("a")
  expect layout(request) == ["a3", "b"] and pinned_slots(request) == [true, false]
  expect passed(request) == [(0, "a3")]
}

test "where corrections fork, a pin follows only the newest" {
  request = corrected_twice([correction("a4", of: ["a3"])])
  expect layout(request) == ["a4", "b"] and passed(request) == [(0, "a4")]
  expect left_off(request).has(("a2", [:same_event(0), :page_full]))

  other_branch = corrected_twice([correction("a4", of: ["a2"])])
  expect layout(other_branch) == ["a3", "b"] and passed(other_branch) == [(0, "a3")]
}

test "a pin whose steps lead round in a ring is a conflict" {
  request = pinned_lead([correction("a2", of: ["a", "a3"]), correction("a3", of: ["a2"])])
  expect layout(request) == ["b", "c"] and passed(request) == []
  expect conflicts(request) == [(0, [request.corrected_by("a2")])] and stopped(request) == []
}

// A pin that doesn't pass.

test "a pin doesn't pass if its article is also retracted or excluded" {
  retracted = pinned_lead([correction("a2"), story("r", 1.0, retracts: ["a"])])
  expect layout(retracted) == ["b", "c"] and passed(retracted) == []
  expect conflicts(retracted) == [(0, [retracted.retracted_by("r"), retracted.corrected_by("a2")])]

  excluded = Request { ..pinned_lead([correction("a2")]), exclusions: ["a"] }
  expect layout(excluded) == ["b", "c"] and passed(excluded) == []
  expect conflicts(excluded) == [(0, [excluded.corrected_by("a2"), :excluded])]
}

test "the correction of an excluded article competes on its own score, without the pin" {
  request = Request { ..pinned_lead([correction("a2", score: 95.0)]), exclusions: ["a"] }
  expect layout(request) == ["a2", "b"] and pinned_slots(request) == [false, false]
  expect passed(request) == [] and stopped(request) == []
  expect conflicts(request) == [(0, [request.corrected_by("a2"), :excluded])]
}

test "retracting a retraction doesn't bring back the pinned article" {
  request = pinned_lead([story("x", 1.0, retracts: ["a"]), story("y", 0.0, retracts: ["x"])])
  expect layout(request) == ["b", "c"]
  expect conflicts(request) == [(0, [request.retracted_by("x")])]
  expect left_off(request).has(("x", [request.retracted_by("y"), :page_full]))
}

test "a pin doesn't pass to a slot that doesn't exist" {
  request = with_pins(pinned_lead([correction("a2")]), [("a", "banner")])
  expect layout(request) == ["b", "c"] and passed(request) == []
  expect conflicts(request) == [(0, [:unknown_slot])]
}

test "a pin can't pass if that would repeat an earlier pin's event, or go over a limit" {
  var same_event = with_pins(pinned_lead([correction("a2")]), [("c", "side"), ("a", "lead")])
  var same_publisher = Request { ..same_event, publishers: Limit { usual: 1 } }
  same_event.article("c").event = "a"
  expect layout(same_event) == ["b", "c"] and passed(same_event) == []
  expect conflicts(same_event) == [(1, [same_event.corrected_by("a2"), :same_event(1)])]

  same_publisher.article("c").publisher = "a"
  expect layout(same_publisher) == ["b", "c"] and passed(same_publisher) == []
  expect conflicts(same_publisher)
    == [(1, [same_publisher.corrected_by("a2"), :limit_reached(:publisher, [1])])]
}

test "it's the correction's own event that counts, and no older correction is tried" {
  corrections = [correction("a2"), correction("older", age: 1h, score: 1.0)]
  var request = with_pins(pinned_lead(corrections), [("c", "side"), ("a", "lead")])
  request.article("a2").event = "c"
  request.remove_article("a")
  expect layout(request) == ["b", "c"] and conflicts(request) == [(1, [:unknown_article])]
  expect stopped(request) == [(1, "a2", [:same_event(1)])]
  expect left_off(request)[0] == ("a2", [:same_event(1), :page_full])
}

test "a pin can't bring back a correction that's retracted, excluded or set aside" {
  var request = pinned_lead([correction("a2")])
  match each(0..3) {
    0 => request.article("c").retracts = ["a2"]
    1 => request.exclusions = ["a2"]
    else => request.article("a2").event = ""
  }

  expect layout(request) == ["b", "c"] and passed(request) == []
  expect conflicts(request) == [(0, [request.corrected_by("a2")])]
}

test "a pin doesn't fall back on an older correction if the latest is retracted or excluded" {
  retracted = corrected_twice([story("r", 1.0, retracts: ["a3"])])
  request = each(retracted, Request { ..corrected_twice(), exclusions: ["a3"] })
  expect layout(request) == ["b", "c"] and passed(request) == []
  expect conflicts(request) == [(0, [request.corrected_by("a2")])]
}

test "a pin of the empty id never moves, and leaves its slot to a real pin" {
  var request = with_pins(pinned_lead([story("z", 0.0)]), [("", "lead"), ("a", "lead")])
  request.article("b").age = 1h
  request.article("c").age = 1h
  for edit article in request.articles { article.corrects = [""] }
  expect layout(request) == ["a", "b"] and pinned_slots(request) == [true, false]
  expect passed(request) == [] and stopped(request) == []
  expect conflicts(request) == [(0, [:unknown_article])]

  request.articles.push(story("", 1.0))
  expect layout(request) == ["a", "b"] and stopped(request) == []
  expect conflicts(request) == [(0, [:set_aside])]
}

// What a conflict says of the correction where its pin stopped.

test "a conflict says what stopped the correction, though the original has left the feed" {
  articles = [story("b", 80.0, publisher: "a"), story("c", 70.0), correction("a2")]
  limited = Request {
    ..with_pins(lead_and_side(articles), [("b", "side"), ("a", "lead")]),
    publishers: Limit { usual: 1 },
  }

  expect layout(limited) == ["c", "b"] and pinned_slots(limited) == [false, true]
  expect conflicts(limited) == [(1, [:unknown_article])]
  expect stopped(limited) == [(1, "a2", [:limit_reached(:publisher, [1])])]

  taken = with_pins(lead_and_side(articles), [("b", "lead"), ("a", "lead")])
  expect conflicts(taken) == [(1, [:unknown_article])]
  expect stopped(taken) == [(1, "a2", [:slot_taken(0)])]
}

test "a conflict names the latest correction, and says that it's retracted or excluded" {
  retracted = corrected_twice([story("r", 1.0, retracts: ["a3"])])
  expect stopped(retracted) == [(0, "a3", [retracted.retracted_by("r")])]
  expect stopped(Request { ..corrected_twice(), exclusions: ["a3"] }) == [(0, "a3", [:excluded])]
}

test "a conflict says if the correction is pinned elsewhere, or the slot doesn't exist" {
  elsewhere = with_pins(pinned_lead([correction("a2")]), [("a2", "side"), ("a", "lead")])
  expect stopped(elsewhere) == [(1, "a2", [:pinned_elsewhere(1)])]
  expect stopped(with_pins(pinned_lead([correction("a2")]), [("a", "banner")]))
    == [(0, "a2", [:unknown_slot])]
}
