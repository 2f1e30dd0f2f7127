// How many slots a publisher, a region or a topic may have.

import /src/request { Limit }
import /src/samples { request_for, story }
import ./helpers { layout, left_off }

test "a publisher gets no more slots than its limit" {
  var request = request_for(4, [
    story("a", 9.0, publisher: "الخليج"),
    story("b", 8.0, publisher: "الخليج"),
    story("c", 7.0, publisher: "الخليج"),
    story("d", 1.0),
  ])
  request.publishers.usual = 2
  expect layout(request) == ["a", "b", "d", "-"]
  expect left_off(request) == [("c", [:limit_reached(:publisher, [0, 1])])]
}

test "an exception raises a limit, or lowers it even to nothing" {
  var request = request_for(3, [
    story("a", 9.0, publisher: "barred"),
    story("b", 8.0, publisher: "agency"),
    story("c", 7.0, publisher: "agency"),
  ])
  request.publishers = Limit { usual: 1, exceptions: Map.of_pairs([("agency", 2), ("barred", 0)]) }
  expect layout(request) == ["b", "c", "-"]
  expect left_off(request) == [("a", [:limit_reached(:publisher, [])])]
}

test "an event falls back on another publisher's article" {
  var request = request_for(2, [
    story("a", 9.0, publisher: "big"),
    story("b", 8.0, event: "summit", publisher: "big"),
    story("c", 7.0, event: "summit", publisher: "small"),
  ])
  request.publishers.usual = 1
  expect layout(request) == ["a", "c"]

  // It didn't lose to the weaker article, so that isn't among its reasons.
  expect left_off(request) == [("b", [:limit_reached(:publisher, [0])])]
}

test "regions and topics have limits of their own" {
  var request = request_for(4, [
    story("a", 9.0, region: "gulf", topic: "sport"),
    story("b", 8.0, region: "gulf", topic: "oil"),
    story("c", 7.0, region: "gulf", topic: "sport"),
    story("d", 6.0, region: "levant", topic: "oil"),
    story("e", 5.0, region: "levant", topic: "arts"),
  ])
  request.regions.usual = 2
  request.topics.usual = 1
  expect layout(request) == ["a", "b", "e", "-"]
  expect left_off(request) == [
    ("c", [:limit_reached(:region, [0, 1]), :limit_reached(:topic, [0])]),
    ("d", [:limit_reached(:topic, [1])]),
  ]
}

test "untagged articles share a limit, unless they're exempted" {
  var request = request_for(2, [story("a", 9.0, region: ""), story("b", 8.0, region: "")])
  request.regions.usual = 1
  expect layout(request) == ["a", "-"]
  request.regions.exceptions[""] = 2
  expect layout(request) == ["a", "b"]
}
