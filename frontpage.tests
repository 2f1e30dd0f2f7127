import ./src/page { Reason }
import ./src/request { Article, Limit }
import ./src/samples { request_for, story }

// Returns the id in each slot, or "-" for an empty one.
fn layout(request: Request) -> List<Text> {
  select(request).slots
    .map(held => held.map(placed => request.articles[placed.article].id) else "-")
}

fn left_off(request: Request) -> List<(Text, List<Reason>)> {
  select(request).omissions
    .map(omission => (request.articles[omission.article].id, omission.reasons))
}

test "the strongest articles get the most prominent slots" {
  request = request_for(2, [story("d", 1.0), story("b", 8.0), story("c", 5.0), story("a", 9.0)])
  expect layout(request) == ["a", "b"]
  expect left_off(request) == [("c", [:page_full]), ("d", [:page_full])]
}

test "one big event takes one slot, even if that leaves another empty" {
  request = request_for(3, [
    story("a", 9.0, event: "summit"),
    story("b", 8.0, event: "summit"),
    story("c", 1.0),
  ])
  expect layout(request) == ["a", "c", "-"]
  expect left_off(request) == [("b", [:same_event(0)])]
}

test "fresh coverage represents an event in place of stale coverage" {
  request = request_for(1, [
    story("stale", 9.0, event: "summit", age: 12h),
    story("fresh", 4.0, event: "summit"),
  ])
  expect select(request).slots[0]?.strength == 4.0
  expect select(request).omissions[0].strength == 2.25
  expect left_off(request) == [("stale", [:same_event(0), :page_full])]
}

test "a page may have no articles, or no slots" {
  expect layout(request_for(2, [])) == ["-", "-"]
  expect left_off(request_for(0, [story("a", 1.0)])) == [("a", [:page_full])]
}

fn after_a_good_one(article: Article) -> Request { request_for(1, [story("a", 1.0), article]) }

test "an article needs an id of its own, an event and a publisher" {
  expect select(after_a_good_one(story("", 1.0))) fails :no_id(1)
  expect select(after_a_good_one(story("a", 2.0))) fails :repeated_id(1)
  expect select(after_a_good_one(story("b", 1.0, event: ""))) fails :no_event(1)
  expect select(after_a_good_one(story("b", 1.0, publisher: ""))) fails :no_publisher(1)
  expect layout(after_a_good_one(story("b", 2.0, region: "", topic: ""))) == ["b"]
}

test "a score has to be a finite number that isn't negative" {
  bad = each(-0.5, F64.infinity(), -F64.infinity(), 0.0 / 0.0)
  expect select(after_a_good_one(story("b", bad))) fails :bad_score(1)
  expect layout(request_for(2, [story("a", 0.0), story("b", F64.max_value())])) == ["b", "a"]
}

test "two slots can't have one name" {
  request = Request { ..request_for(0, []), slots: ["lead", "side", "lead"] }
  expect select(request) fails :repeated_slot(2)
  expect describe(:repeated_slot(2)) == "slots[2] has the name of an earlier slot"
}

test "a publisher gets no more slots than its limit" {
  var request = request_for(4, [
    story("a", 9.0, publisher: "الخليج"),
    story("b", 8.0, publisher: "الخليج"),
    story("c", 7.0, publisher: "الخليج"),
    story("d", 1.0),
  ])
  request.publishers.usual = 2
  expect layout(request) == ["a", "b", "d", "-"]
  expect left_off(request) == [("c", [:limit_reached(:publisher, [0, 1])])]
}

test "an exception raises a limit, or lowers it even to nothing" {
  var request = request_for(3, [
    story("a", 9.0, publisher: "barred"),
    story("b", 8.0, publisher: "agency"),
    story("c", 7.0, publisher: "agency"),
  ])
  request.publishers = Limit { usual: 1, exceptions: Map.of_pairs([("agency", 2), ("barred", 0)]) }
  expect layout(request) == ["b", "c", "-"]
  expect left_off(request) == [("a", [:limit_reached(:publisher, [])])]
}

test "an event falls back on another publisher's article" {
  var request = request_for(2, [
    story("a", 9.0, publisher: "big"),
    story("b", 8.0, event: "summit", publisher: "big"),
    story("c", 7.0, event: "summit", publisher: "small"),
  ])
  request.publishers.usual = 1
  expect layout(request) == ["a", "c"]

  // It didn't lose to the weaker article, so that isn't among its reasons.
  expect left_off(request) == [("b", [:limit_reached(:publisher, [0])])]
}

test "regions and topics have limits of their own" {
  var request = request_for(4, [
    story("a", 9.0, region: "gulf", topic: "sport"),
    story("b", 8.0, region: "gulf", topic: "oil"),
    story("c", 7.0, region: "gulf", topic: "sport"),
    story("d", 6.0, region: "levant", topic: "oil"),
    story("e", 5.0, region: "levant", topic: "arts"),
  ])
  request.regions.usual = 2
  request.topics.usual = 1
  expect layout(request) == ["a", "b", "e", "-"]
  expect left_off(request) == [
    ("c", [:limit_reached(:region, [0, 1]), :limit_reached(:topic, [0])]),
    ("d", [:limit_reached(:topic, [1])]),
  ]
}

test "a correction takes the place of its original, wherever it is in the input" {
  original = story("a", 9.0, event: "fire")
  correction = story("b", 1.0, event: "fire", corrects: ["a"])
  expect left_off(request_for(2, [original, correction])) == [("a", [:corrected(1)])]
  expect left_off(request_for(2, [correction, original])) == [("a", [:corrected(0)])]
  expect layout(request_for(2, [original, correction])) == ["b", "-"]
}

test "a retraction bars its articles though it's left off, and is filed under another event" {
  request = request_for(1, [
    story("a", 9.0),
    story("b", 8.0),
    story("c", 7.0),
    story("notice", 0.0, retracts: ["a", "b", "not in the input"]),
  ])
  expect layout(request) == ["c"]
  expect left_off(request)
    == [("a", [:retracted(3)]), ("b", [:retracted(3)]), ("notice", [:page_full])]
}

test "retracting a correction doesn't bring back the original" {
  request = request_for(3, [
    story("a", 9.0),
    story("b", 8.0, corrects: ["a"]),
    story("c", 7.0, retracts: ["b"]),
  ])
  expect layout(request) == ["c", "-", "-"]
}

test "articles that correct each other, or themselves, are all left off" {
  request = request_for(1, [
    story("a", 9.0, corrects: ["b"]),
    story("b", 8.0, corrects: ["a"]),
    story("c", 7.0, corrects: ["c"]),
  ])
  expect layout(request) == ["-"]
}
