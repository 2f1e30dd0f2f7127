// What becomes of a pin whose article is corrected.

import /frontpage { select }
import /src/page { Placement }
import /src/request { Article, Limit, Request, Terms }
import /src/samples { story }
import ./helpers {
  conflicts, faulty, layout, lead_and_side, left_off, only, passed, pinned_slots, stopped,
  with_pins,
}

fn correction_of_a(id: Str, score: F64, age: Duration = 0s) -> Article {
  story(id, score, event: "a", publisher: "a", age: age, corrects: ["a"])
}

// Returns an article with the event and the publisher of a.
fn version(id: Str, age: Duration, corrects: List<Text>) -> Article {
  Article { ..correction_of_a(id, 5.0, age), corrects }
}

// The article a is pinned to lead, and a2 corrects it.
fn corrected_lead() -> Request {
  articles = [story("a", 90.0), story("b", 80.0), story("c", 70.0), correction_of_a("a2", 5.0)]
  with_pins(lead_and_side(articles), [("a", "lead")])
}

fn corrected_side(corrections: [Article]) -> Request {
  articles = [story("a", 90.0, age: 3h), story("b", 80.0)] + corrections
  with_pins(lead_and_side(articles), [("a", "side")])
}

// The article a is pinned to lead, and these follow it, b and c in the input.
fn pinned_lead(more: [Article]) -> Request {
  articles = [story("a", 90.0, age: 3h), story("b", 80.0), story("c", 70.0)] + more
  with_pins(lead_and_side(articles), [("a", "lead")])
}

// The article a is pinned to lead. Both a2 and the later a3 correct it.
fn corrected_twice(more: [Article] = []) -> Request {
  pinned_lead([version("a2", 2h, ["a"]), version("a3", 1h, ["a"])] + more)
}

// A pin that passes.

test "a pin passes to the correction, whatever its score" {
  request = corrected_lead()
  expect layout(request) == ["a2", "b"] and pinned_slots(request) == [true, false]
  expect select(request).slots[0]?.strength == 5.0
  expect passed(request) == [(0, "a2")] and conflicts(request) == []
  expect left_off(request) == [("a", [:corrected(3), :same_event(0)]), ("c", [:page_full])]
}

test "a pin passes though the original has left the feed, or is set aside" {
  var request = corrected_lead()
  is_gone = each(true, false)
  if is_gone { _ = request.articles.remove(0) } else { request.articles[0].score = -1.0 }
  expect layout(request) == ["a2", "b"] and pinned_slots(request) == [true, false]
  expect passed(request) == [(0, "a2")] and conflicts(request) == []
  expect left_off(request) == [("c", [:page_full])]
  expect faulty(request) == if is_gone { [] } else { [(0, [:bad_score])] }
}

test "a pin that passes keeps its place in the order of the pins" {
  first = with_pins(corrected_lead(), [("a", "lead"), ("b", "lead")])
  expect layout(first) == ["a2", "b"] and pinned_slots(first) == [true, false]
  expect passed(first) == [(0, "a2")] and conflicts(first) == [(1, [:slot_taken(0)])]

  second = with_pins(corrected_lead(), [("b", "lead"), ("a", "lead")])
  expect layout(second) == ["b", "c"] and pinned_slots(second) == [true, false]
  expect passed(second) == [] and conflicts(second) == [(1, [:corrected(3), :slot_taken(0)])]
}

test "a pin passes whatever the slot's terms" {
  var request = corrected_lead()
  request.terms["lead"] = Terms { topics: only(["sport"]) }
  for edit article in request.articles { article.topic = "politics" }
  expect layout(request) == ["a2", "b"] and pinned_slots(request) == [true, false]
  expect select(request).unmet == [0] and passed(request) == [(0, "a2")]
}

test "pins that agree on a slot's article are no conflict, and each that passed is listed" {
  request =
    with_pins(corrected_lead(), [("a2", "lead"), ("a", "lead"), ("a", "lead"), ("a2", "lead")])
  expect layout(request) == ["a2", "b"] and conflicts(request) == []
  expect passed(request) == [(1, "a2"), (2, "a2")]
}

test "a correction takes one slot, however many pins ask for it" {
  twice = with_pins(corrected_lead(), [("a", "lead"), ("a", "side"), ("a2", "side")])
  expect layout(twice) == ["a2", "b"] and passed(twice) == [(0, "a2")]
  expect conflicts(twice) == [(1, [:corrected(3), :same_event(0)]), (2, [:pinned_elsewhere(0)])]

  elsewhere = with_pins(corrected_lead(), [("a2", "side"), ("a", "lead")])
  expect layout(elsewhere) == ["b", "a2"] and passed(elsewhere) == []
  expect conflicts(elsewhere) == [(1, [:corrected(3), :same_event(1)])]
}

// Which correction a step goes to.

test "a pin passes to the newest correction, and the others compete" {
  request = corrected_side([correction_of_a("a2", 60.0, 2h), correction_of_a("a3", 10.0, 1h)])
  expect layout(request) == ["b", "a3"] and pinned_slots(request) == [false, true]
  expect passed(request) == [(0, "a3")] and conflicts(request) == []
  expect left_off(request)[1] == ("a2", [:same_event(1), :page_full])
}

test "of two corrections that are equally new, a pin passes to the one whose id sorts first" {
  corrections = [correction_of_a("a2", 60.0, 1h), correction_of_a("a3", 10.0, 1h)]
  request = corrected_side(each(corrections, corrections.reversed()))
  expect layout(request) == ["b", "a2"] and passed(request) == [(0, "a2")]
}

test "of two corrections that are dated ahead, a pin passes to the later" {
  request = pinned_lead([version("a2", -2h, ["a"]), version("a3", -3h, ["a"])])
  expect layout(request) == ["a3", "b"] and passed(request) == [(0, "a3")]
  expect select(request).slots[0] == Placement { article: 4, strength: 5.0, is_pinned: true }
}

test "a pin passes to a correction about the same event, whoever published it" {
  request = pinned_lead([
    story("a2", 60.0, event: "a", publisher: each("a", "a2"), age: 1h, corrects: ["a"]),
    story("x", 0.0, publisher: each("x", "a"), corrects: ["a"]),
  ])
  expect layout(request) == ["a2", "b"] and pinned_slots(request) == [true, false]
  expect passed(request) == [(0, "a2")] and conflicts(request) == []
}

test "a correction about another event bars the pinned article, and doesn't take its pin" {
  request = pinned_lead([story("x", 0.0, corrects: ["a"])])
  expect layout(request) == ["b", "c"] and passed(request) == []
  expect conflicts(request) == [(0, [:corrected(3)])] and stopped(request) == []
}

test "a correction about any event takes the pin of an id that no article stands under" {
  var request = pinned_lead([correction_of_a("a2", 60.0, 1h), story("x", 0.0, corrects: ["a"])])
  if each(true, false) { _ = request.articles.remove(0) } else { request.articles[0].score = -1.0 }
  expect layout(request) == ["x", "b"] and passed(request) == [(0, "x")]
}

test "a pin skips a correction that's set aside" {
  var request = corrected_twice()
  request.articles[4].score = -1.0
  expect layout(request) == ["a2", "b"] and passed(request) == [(0, "a2")]
}

// Chains, forks and rings.

test "a pin passes to a correction's correction, whether or not that names the original too" {
  var request = corrected_lead()
  request.articles.push(story("a3", 1.0, event: "a", corrects: each(["a2"], ["a2", "a"])))
  expect layout(request) == ["a3", "b"] and passed(request) == [(0, "a3")]
}

test "a pin follows a chain of corrections to its end, and is listed once" {
  request = pinned_lead([version("a2", 1h, ["a"]), version("a3", 0s, ["a2"])])
  expect layout(request) == ["a3", "b"] and pinned_slots(request) == [true, false]
  expect passed(request) == [(0, "a3")] and conflicts(request) == []
}

test "where corrections fork, a pin follows only the newest" {
  request = corrected_twice([version("a4", 0s, ["a3"])])
  expect layout(request) == ["a4", "b"] and passed(request) == [(0, "a4")]
  expect left_off(request).has(("a2", [:same_event(0), :page_full]))

  other_branch = corrected_twice([version("a4", 0s, ["a2"])])
  expect layout(other_branch) == ["a3", "b"] and passed(other_branch) == [(0, "a3")]
}

test "a pin whose steps lead round in a ring is a conflict" {
  request = pinned_lead([version("a2", 0s, ["a", "a3"]), version("a3", 0s, ["a2"])])
  expect layout(request) == ["b", "c"] and passed(request) == []
  expect conflicts(request) == [(0, [:corrected(3)])] and stopped(request) == []
}

// A pin that doesn't pass.

test "a pin doesn't pass if its article is also retracted or excluded" {
  var retracted = corrected_lead()
  retracted.articles.push(story("r", 1.0, retracts: ["a"]))
  expect layout(retracted) == ["b", "c"] and passed(retracted) == []
  expect conflicts(retracted) == [(0, [:retracted(4), :corrected(3)])]

  excluded = Request { ..corrected_lead(), exclusions: ["a"] }
  expect layout(excluded) == ["b", "c"] and passed(excluded) == []
  expect conflicts(excluded) == [(0, [:corrected(3), :excluded])]
}

test "a pin doesn't pass to a slot that doesn't exist" {
  request = with_pins(corrected_lead(), [("a", "banner")])
  expect layout(request) == ["b", "c"] and passed(request) == []
  expect conflicts(request) == [(0, [:unknown_slot])]
}

test "a pin can't pass if that would repeat an earlier pin's event, or go over a limit" {
  var same_event = with_pins(corrected_lead(), [("c", "side"), ("a", "lead")])
  var same_publisher = Request { ..same_event, publishers: Limit { usual: 1 } }
  same_event.articles[2].event = "a"
  expect layout(same_event) == ["b", "c"] and passed(same_event) == []
  expect conflicts(same_event) == [(1, [:corrected(3), :same_event(1)])]

  same_publisher.articles[2].publisher = "a"
  expect layout(same_publisher) == ["b", "c"] and passed(same_publisher) == []
  expect conflicts(same_publisher) == [(1, [:corrected(3), :limit_reached(:publisher, [1])])]
}

test "it's the correction's own event that counts, and no older correction is tried" {
  var request = with_pins(corrected_lead(), [("c", "side"), ("a", "lead")])
  request.articles[3].event = "c"
  request.articles.push(correction_of_a("older", 1.0, 1h))
  _ = request.articles.remove(0)
  expect layout(request) == ["b", "c"] and conflicts(request) == [(1, [:unknown_article])]
  expect stopped(request) == [(1, "a2", [:same_event(1)])]
  expect left_off(request)[0] == ("a2", [:same_event(1), :page_full])
}

test "a pin can't bring back a correction that's retracted, excluded or set aside" {
  var request = corrected_lead()
  match each(0..3) {
    0 => request.articles[2].retracts = ["a2"]
    1 => request.exclusions = ["a2"]
    else => request.articles[3].event = ""
  }

  expect layout(request) == ["b", "c"] and passed(request) == []
  expect conflicts(request) == [(0, [:corrected(3)])]
}

test "a pin doesn't fall back on an older correction if the latest is retracted or excluded" {
  retracted = corrected_twice([story("r", 1.0, retracts: ["a3"])])
  request = each(retracted, Request { ..corrected_twice(), exclusions: ["a3"] })
  expect layout(request) == ["b", "c"] and passed(request) == []
  expect conflicts(request) == [(0, [:corrected(3)])]
}

test "a pin of the empty id never moves, and leaves its slot to a real pin" {
  var request = with_pins(pinned_lead([story("z", 0.0)]), [("", "lead"), ("a", "lead")])
  request.articles[1].age = 1h
  request.articles[2].age = 1h
  for edit article in request.articles { article.corrects = [""] }
  expect layout(request) == ["a", "b"] and pinned_slots(request) == [true, false]
  expect passed(request) == [] and stopped(request) == []
  expect conflicts(request) == [(0, [:unknown_article])]

  request.articles.push(story("", 1.0))
  expect layout(request) == ["a", "b"] and stopped(request) == []
  expect conflicts(request) == [(0, [:set_aside])]
}

// What a conflict says of the correction where its pin stopped.

test "a conflict says what stopped the correction, though the original has left the feed" {
  articles = [story("b", 80.0, publisher: "a"), story("c", 70.0), version("a2", 0s, ["a"])]
  limited = Request {
    ..with_pins(lead_and_side(articles), [("b", "side"), ("a", "lead")]),
    publishers: Limit { usual: 1 },
  }

  expect layout(limited) == ["c", "b"] and pinned_slots(limited) == [false, true]
  expect conflicts(limited) == [(1, [:unknown_article])]
  expect stopped(limited) == [(1, "a2", [:limit_reached(:publisher, [1])])]

  taken = with_pins(lead_and_side(articles), [("b", "lead"), ("a", "lead")])
  expect conflicts(taken) == [(1, [:unknown_article])]
  expect stopped(taken) == [(1, "a2", [:slot_taken(0)])]
}

test "a conflict names the latest correction, and says that it's retracted or excluded" {
  expect stopped(corrected_twice([story("r", 1.0, retracts: ["a3"])]))
    == [(0, "a3", [:retracted(5)])]
  expect stopped(Request { ..corrected_twice(), exclusions: ["a3"] }) == [(0, "a3", [:excluded])]
}

test "a conflict says if the correction is pinned elsewhere, or the slot doesn't exist" {
  elsewhere = with_pins(corrected_lead(), [("a2", "side"), ("a", "lead")])
  expect stopped(elsewhere) == [(1, "a2", [:pinned_elsewhere(1)])]
  expect stopped(with_pins(corrected_lead(), [("a", "banner")])) == [(0, "a2", [:unknown_slot])]
}
