// How select ranks a plain page, and which requests it refuses. Each other subject has a file in
// tests/: limits, bars, faults, terms, pins and corrected pins.

import ./src/request { Limit, Terms }
import ./src/samples { request_for, story }
import ./tests/helpers { layout, lead_side_and_box, left_off }

test "the strongest articles get the most prominent slots" {
  request = request_for(2, [story("d", 1.0), story("b", 8.0), story("c", 5.0), story("a", 9.0)])
  expect layout(request) == ["a", "b"]
  expect left_off(request) == [("c", [:page_full]), ("d", [:page_full])]
}

test "one big event takes one slot, even if that leaves another empty" {
  request = request_for(3, [
    story("a", 9.0, event: "summit"),
    story("b", 8.0, event: "summit"),
    story("c", 1.0),
  ])
  expect layout(request) == ["a", "c", "-"]
  expect left_off(request) == [("b", [:same_event(0)])]
}

test "fresh coverage represents an event in place of stale coverage" {
  request = request_for(1, [
    story("stale", 9.0, event: "summit", age: 12h),
    story("fresh", 4.0, event: "summit"),
  ])
  expect select(request).slots[0]?.strength == 4.0
  expect select(request).omissions[0].strength == 2.25
  expect left_off(request) == [("stale", [:same_event(0), :page_full])]
}

test "a page may have no articles, or no slots" {
  expect layout(request_for(2, [])) == ["-", "-"]
  expect left_off(request_for(0, [story("a", 1.0)])) == [("a", [:page_full])]
}

test "an article that breaks every rule gets every reason, and the first notice of each kind" {
  var request = request_for(1, [
    story("a", 1.0, event: "b", publisher: "b", region: "b", topic: "b"),
    story("b", 9.0, corrects: ["a"]),
    story("c", 0.0, corrects: ["a"], retracts: ["a"]),
    story("d", 0.0, retracts: ["a"]),
  ])
  one = Limit { usual: 1 }
  request = Request { ..request, publishers: one, regions: one, topics: one, exclusions: ["a"] }
  expect left_off(request)[0].1 == [
    :retracted(2),
    :corrected(1),
    :excluded,
    :same_event(0),
    :limit_reached(:publisher, [0]),
    :limit_reached(:region, [0]),
    :limit_reached(:topic, [0]),
    :page_full,
  ]
}

test "two slots can't have one name" {
  request = Request { ..request_for(0, []), slots: ["lead", "side", "lead"] }
  expect select(request) fails :repeated_slot(2)
  expect describe(:repeated_slot(2)) == "slots[2] has the name of an earlier slot"
}

test "terms for a slot that doesn't exist are refused, even if they ask for nothing" {
  request = lead_side_and_box([("box", Terms {}), ("footer", Terms {})], [])
  expect select(request) fails :terms_for_unknown_slot("footer")
  expect describe(:terms_for_unknown_slot("footer"))
    == `there are terms for "footer", but no slot has that name`
}
