// What becomes of a page when articles are set aside. src/screening.tests has what counts as a
// fault.

import /frontpage { select }
import /src/request { Request }
import /src/samples { story }
import ./helpers { conflicts, faulty, layout, lead_and_side, left_off, with_pins }

test "an article with no region or topic, or with the least or the greatest score, gets a slot" {
  untagged = story("b", 2.0, region: "", topic: "")
  expect layout(lead_and_side([story("a", 1.0), untagged])) == ["b", "a"]
  expect layout(lead_and_side([story("a", 0.0), story("b", F64.max_value())])) == ["b", "a"]
}

test "an article that's fetched twice is set aside, and its first copy stands" {
  request = lead_and_side([story("a", 60.0), story("a", 95.0), story("h", 90.0)])
  expect layout(request) == ["h", "a"] and select(request).slots[1]?.strength == 60.0
  expect faulty(request) == [(1, [:repeated_id])] and left_off(request) == []
}

test "a faulty copy doesn't cost a later one its place, and every fault is given" {
  request = lead_and_side([
    story("a", 0.0 / 0.0),
    story("a", 60.0),
    story("x", -1.0, event: "", publisher: "", age: -48h),
    story("h", 90.0),
  ])
  expect layout(request) == ["h", "a"] and left_off(request) == []
  expect faulty(request)
    == [(0, [:bad_score]), (2, [:no_event, :no_publisher, :bad_score, :postdated])]
}

test "an article that's dated 24 hours ahead is new, and one a second later is set aside" {
  request = lead_and_side([
    story("f", 60.0, age: -24h),
    story("g", 99.0, age: -24h - 1s),
    story("h", 90.0, age: 6h),
  ])
  expect layout(request) == ["f", "h"] and left_off(request) == []
  expect select(request).slots.map(held => held?.strength) == [60.0, 45.0]
  expect faulty(request) == [(1, [:postdated])]
}

test "an article that's set aside still retracts, even against a pin" {
  articles = [story("w", 90.0), story("o", 50.0), story("n", 99.0, event: "", retracts: ["w"])]
  request = with_pins(lead_and_side(articles), [("w", "lead")])
  expect layout(request) == ["o", "-"]
  expect left_off(request) == [("w", [:retracted(2)])]
  expect conflicts(request) == [(0, [:retracted(2)])]
  expect faulty(request) == [(2, [:no_event])]
}

test "a second copy that corrects its own id bars the first" {
  request = lead_and_side([story("a", 60.0), story("a", 60.0, corrects: ["a"]), story("h", 9.0)])
  expect layout(request) == ["h", "-"]
  expect left_off(request) == [("a", [:corrected(1)])]
  expect faulty(request) == [(1, [:repeated_id])]
}

test "articles with no id aren't repeats of each other, and don't hide a repeated slot" {
  request = lead_and_side([
    story("", 1.0, event: "e", publisher: "p"),
    story("", 2.0, event: "f", publisher: "q"),
  ])
  expect layout(request) == ["-", "-"] and left_off(request) == []
  expect faulty(request) == [(0, [:no_id]), (1, [:no_id])]
  expect select(Request { ..request, slots: ["lead", "lead"] }) fails :repeated_slot(1)
}

test "a pin or an exclusion means the copy that stands" {
  request = lead_and_side([story("a", -1.0), story("a", 5.0), story("a", 9.0), story("h", 1.0)])
  pinned = with_pins(request, [("a", "side")])
  expect select(pinned).slots.map(held => held?.article) == [3, 1] and conflicts(pinned) == []

  excluded = Request { ..request, exclusions: ["a"] }
  expect layout(excluded) == ["h", "-"] and left_off(excluded) == [("a", [:excluded])]
}
