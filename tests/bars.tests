// Corrections, retractions and exclusions, which keep an article off the page.

import /src/request { Request }
import /src/samples { request_for, story }
import ./helpers { conflicts, layout, left_off, three_stories, with_pins }

test "a notice bars only the copies of a story that it names" {
  copies = [story("a", 9.0, event: "wire"), story("b", 8.0, event: "wire")]
  expect layout(request_for(1, copies + [story("n", 1.0, retracts: ["a"])])) == ["b"]
  expect layout(request_for(1, copies + [story("n", 1.0, retracts: ["a", "b"])])) == ["n"]
}

test "a correction takes the place of its original, wherever it is in the input" {
  original = story("a", 9.0, event: "fire")
  correction = story("b", 1.0, event: "fire", corrects: ["a"])
  expect left_off(request_for(2, [original, correction])) == [("a", [:corrected(1)])]
  expect left_off(request_for(2, [correction, original])) == [("a", [:corrected(0)])]
  expect layout(request_for(2, [original, correction])) == ["b", "-"]
}

test "a retraction bars its articles though it's left off, and is filed under another event" {
  request = request_for(1, [
    story("a", 9.0),
    story("b", 8.0),
    story("c", 7.0),
    story("notice", 0.0, retracts: ["a", "b", "not in the input"]),
  ])
  expect layout(request) == ["c"]
  expect left_off(request)
    == [("a", [:retracted(3)]), ("b", [:retracted(3)]), ("notice", [:page_full])]
}

test "retracting a correction doesn't bring back the original" {
  request = request_for(3, [
    story("a", 9.0),
    story("b", 8.0, corrects: ["a"]),
    story("c", 7.0, retracts: ["b"]),
  ])
  expect layout(request) == ["c", "-", "-"]
}

test "articles that correct each other, or themselves, are all left off" {
  request = request_for(1, [
    story("a", 9.0, corrects: ["b"]),
    story("b", 8.0, corrects: ["a"]),
    story("c", 7.0, corrects: ["c"]),
  ])
  expect layout(request) == ["-"]
}

test "an exclusion keeps an article off, even against a pin" {
  request = Request { ..with_pins(three_stories(), [("a", "0")]), exclusions: ["a", "gone"] }
  expect layout(request) == ["b", "c", "-"]
  expect left_off(request) == [("a", [:excluded])]
  expect conflicts(request) == [(0, [:excluded])]
}

test "excluding a retraction doesn't bring back what it retracts" {
  request = request_for(1, [story("a", 9.0), story("notice", 1.0, retracts: ["a"])])
  expect layout(Request { ..request, exclusions: ["notice"] }) == ["-"]
}
