// Editors' pins that don't move. Those that follow corrections are in corrected_pins.tests.

import /frontpage { select }
import /src/samples { request_for, story }
import ./helpers {
  conflicts, faulty, layout, lead_and_side, left_off, passed, three_stories, with_pins,
}

test "a pin stays in its slot, and the ranking fills the slots around it" {
  request = with_pins(three_stories(), [("a", "1")])
  expect layout(request) == ["b", "a", "c"]
  expect select(request).slots.map(held => held?.is_pinned) == [false, true, false]
  expect left_off(request) == [] and conflicts(request) == []
}

test "a pin holds its event and its publisher's slot against stronger articles" {
  var request = request_for(2, [
    story("a", 9.0, event: "summit"),
    story("b", 8.0, publisher: "big"),
    story("old", 0.0, event: "summit", publisher: "big", age: 900h),
  ])
  request.publishers.usual = 1
  request = with_pins(request, [("old", "1")])
  expect layout(request) == ["-", "old"]
  expect left_off(request) == [("a", [:same_event(1)]), ("b", [:limit_reached(:publisher, [1])])]
}

test "a pinned article's strength is discounted like any other's" {
  request = with_pins(request_for(1, [story("a", 80.0, age: 12h)]), [("a", "0")])
  expect select(request).slots[0]?.strength == 20.0
}

test "the earlier of two pins gets a slot, and the other's article still competes" {
  request = with_pins(three_stories(), [("c", "0"), ("a", "0")])
  expect layout(request) == ["c", "a", "b"]
  expect conflicts(request) == [(1, [:slot_taken(0)])]
}

test "an article can't be pinned to two slots, but the same pin may be repeated" {
  request = with_pins(three_stories(), [("c", "0"), ("c", "0"), ("c", "1")])
  expect layout(request) == ["c", "a", "b"]
  expect conflicts(request) == [(2, [:pinned_elsewhere(0)])]
}

test "pins can't repeat an event or pass a limit" {
  var request = request_for(3, [
    story("a", 1.0, event: "summit", publisher: "big"),
    story("b", 8.0, event: "summit"),
    story("c", 9.0, publisher: "big"),
  ])
  request.publishers.usual = 1
  request = with_pins(request, [("a", "2"), ("b", "0"), ("c", "1")])
  expect layout(request) == ["-", "-", "a"]
  expect conflicts(request) == [(1, [:same_event(2)]), (2, [:limit_reached(:publisher, [2])])]
}

test "a refused pin holds nothing, and is reported against later pins too" {
  articles = [story("a", 1.0), story("b", 9.0, event: "summit"), story("c", 1.0, event: "summit")]
  request = with_pins(request_for(2, articles), [("a", "0"), ("b", "0"), ("c", "1")])
  expect layout(request) == ["a", "c"]
  expect conflicts(request) == [(1, [:same_event(1), :slot_taken(0)])]
}

test "a pin can't bring back a withdrawn article" {
  notice = story("c", 1.0, event: "a", corrects: ["a"], retracts: ["b"])
  articles = [story("a", 9.0), story("b", 8.0), notice]
  request = with_pins(request_for(2, articles), [("a", "0"), ("b", "1")])
  expect layout(request) == ["c", "-"]
  expect passed(request) == [(0, "c")] and conflicts(request) == [(1, [:retracted(2)])]
}

test "a pin of an unknown article or slot is reported, and the page is still filled" {
  request = with_pins(three_stories(), [("gone", "0"), ("c", "banner")])
  expect layout(request) == ["a", "b", "c"]
  expect conflicts(request) == [(0, [:unknown_article]), (1, [:unknown_slot])]
}

test "a pin of an article that's set aside holds nothing, and gets one reason whatever its slot" {
  articles = [story("x", 90.0, publisher: ""), story("a", 60.0), story("h", 50.0)]
  request = with_pins(lead_and_side(articles), [("x", "lead"), ("h", "lead"), ("x", "banner")])
  expect layout(request) == ["h", "a"]
  expect select(request).slots.map(held => held?.is_pinned) == [true, false]
  expect conflicts(request) == [(0, [:set_aside]), (2, [:set_aside])]
  expect faulty(request) == [(0, [:no_publisher])]
}

test "a pin of the empty id means an article that has no id" {
  request = with_pins(lead_and_side([story("", 1.0)]), [("", "lead")])
  expect conflicts(request) == [(0, [:set_aside])]
}
