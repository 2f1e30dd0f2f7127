// What a slot is for: the articles that it accepts, the places that are kept for it, and its
// release if nothing fills it.

import /frontpage { select }
import /src/request { Article, Limit, Request, Tags, Terms }
import /src/samples { story }
import ./helpers { conflicts, layout, lead_side_and_box, left_off, only, with_pins }

fn all_but(tags: [Text]) -> Tags { Tags { refuses: Set.of(tags) } }

fn prefers(topic: Text) -> Terms { Terms { topics: only([topic]), is_flexible: true } }

fn with_topic_limit(request: Request, slots: Size) -> Request {
  Request { ..request, topics: Limit { usual: slots } }
}

fn one_of_each_tag(terms: [(Str, Terms)], articles: [Article]) -> Request {
  Request { ..with_topic_limit(lead_side_and_box(terms, articles), 1), regions: Limit { usual: 1 } }
}

fn uae_side_and_sport_box(articles: [Article]) -> Request {
  terms = [("side", Terms { regions: only(["uae"]) }), ("box", Terms { topics: only(["sport"]) })]
  one_of_each_tag(terms, articles)
}

// Box takes only sport that's at most an hour old, and t is the one article that may be.
fn fresh_sport_box(age_of_t: Duration) -> Request {
  terms = [("box", Terms { topics: only(["sport"]), greatest_age: 1h })]
  articles = [
    story("s", 90.0, topic: "sport", age: 6h),
    story("p", 30.0, topic: "politics"),
    story("t", 20.0, topic: "sport", age: age_of_t),
    story("b", 10.0, topic: "business"),
  ]

  with_topic_limit(lead_side_and_box(terms, articles), 1)
}

fn leads(terms: Terms, article: Article) -> Bool {
  select(lead_side_and_box([("lead", terms)], [article])).slots[0] is not none
}

// Which articles a slot accepts.

test "an article takes the most prominent free slot that accepts it" {
  terms = [
    ("lead", Terms { topics: all_but(["sport"]) }),
    ("box", Terms { topics: only(["culture"]) }),
  ]
  request = lead_side_and_box(terms, [
    story("s", 90.0, topic: "sport"),
    story("p", 80.0, topic: "politics"),
    story("q", 70.0, topic: "politics"),
    story("c", 10.0, topic: "culture"),
  ])
  expect layout(request) == ["p", "s", "c"] and select(request).unmet == []
  expect left_off(request) == [("q", [:no_slot])]
}

test "the biggest culture story leads, and the next one gets the culture box" {
  request = lead_side_and_box(
    [("side", Terms { topics: only(["culture"]) })],
    [story("c", 90.0, topic: "culture"), story("p", 80.0), story("d", 10.0, topic: "culture")],
  )
  expect layout(request) == ["c", "d", "p"]
}

test "an article has to meet all of a slot's terms" {
  terms = Terms { regions: only(["uae", "oman"]), topics: all_but(["sport"]), greatest_age: 1h }
  expect leads(terms, story("a", 1.0, region: each("uae", "oman"), age: each(-24h, 0s, 1h)))
  expect not leads(terms, story("a", 1.0, region: "egypt"))
  expect not leads(terms, story("a", 1.0, region: "uae", topic: "sport"))
  expect not leads(terms, story("a", 1.0, region: "uae", age: 1h + 1us))
  expect leads(Terms {}, story("a", 1.0, age: 9000h))
}

test "the empty tag is a tag like any other, and a refusal beats a welcome" {
  untagged = story("a", 1.0, region: "", topic: "")
  expect leads(Terms { regions: only([""]), topics: all_but(["sport"]) }, untagged)
  expect not leads(Terms { regions: only([""]) }, story("a", 1.0, region: "uae"))
  expect not leads(Terms { regions: all_but([""]) }, untagged)
  expect not leads(Terms { topics: only(["sport"]) }, untagged)
  expect not leads(Terms { topics: Tags { ..only([""]), refuses: Set.of([""]) } }, untagged)
}

test "terms don't bind an editor, and the slot is listed as unmet" {
  terms = [
    ("lead", Terms { topics: all_but(["sport"]) }),
    ("box", Terms { topics: only(["sport"]) }),
  ]
  unpinned = lead_side_and_box(terms, [
    story("t", 99.0, topic: "sport"),
    story("s", 50.0, topic: "sport"),
    story("p", 40.0, topic: "politics"),
  ])
  request = with_pins(with_topic_limit(unpinned, 1), [("s", "lead")])
  expect layout(request) == ["s", "p", "-"] and select(request).slots[0]?.is_pinned == true
  expect select(request).unmet == [0] and conflicts(request) == []
  expect left_off(request) == [("t", [:limit_reached(:topic, [0])])]
}

test "just the slots whose terms aren't met are unmet, in page order" {
  fresh = Terms { greatest_age: 1h }
  request = lead_side_and_box(
    [("box", fresh), ("side", fresh), ("lead", fresh)],
    [story("a", 1.0, age: 2h), story("b", 1.0), story("c", 1.0, age: 2h)],
  )
  expect select(with_pins(request, [("c", "box"), ("b", "side"), ("a", "lead")])).unmet == [0, 2]
}

// Kept places.

test "a topic's last place is kept for the slot that takes only that topic" {
  articles = [
    story("s", 90.0, topic: "sport"),
    story("t", 80.0, topic: "sport"),
    story("u", 70.0, topic: "sport"),
    story("p", 10.0, topic: "politics"),
  ]

  sport = Terms { topics: only(["sport"]) }
  request = with_topic_limit(lead_side_and_box([("box", sport)], articles), 2)
  expect layout(request) == ["s", "p", "t"] and select(request).unmet == []
  expect left_off(request) == [("u", [:limit_reached(:topic, [0, 2])])]

  either = Terms { topics: only(["sport", "culture"]) }
  unreserved = with_topic_limit(lead_side_and_box([("box", either)], articles), 2)
  expect layout(unreserved) == ["s", "t", "-"] and select(unreserved).unmet == []
  expect left_off(unreserved) == [("u", [:limit_reached(:topic, [0, 1])]), ("p", [:no_slot])]
}

test "a place is kept from a stronger article that the reserved slot doesn't accept" {
  request = fresh_sport_box(1h)
  expect layout(request) == ["p", "b", "t"] and select(request).unmet == []
  expect left_off(request) == [("s", [:place_kept([2])])]
}

test "a kept place comes last among an article's reasons, and doesn't bind an editor" {
  request = fresh_sport_box(1h)
  excluded = Request { ..request, exclusions: ["s"] }
  expect left_off(excluded) == [("s", [:excluded, :place_kept([2])])]

  pinned = with_pins(request, [("s", "lead")])
  expect layout(pinned) == ["s", "p", "-"] and conflicts(pinned) == []
}

test "an article whose region and topic are both kept needs a slot that's reserved for both" {
  request = uae_side_and_sport_box([
    story("x", 90.0, region: "uae", topic: "sport"),
    story("u", 50.0, region: "uae", topic: "business"),
    story("s", 40.0, region: "egypt", topic: "sport"),
    story("w", 30.0, region: "world", topic: "politics"),
  ])
  expect layout(request) == ["w", "u", "s"] and select(request).unmet == []
  expect left_off(request) == [("x", [:place_kept([1, 2])])]
}

test "a slot that's reserved for both is named once" {
  both = Terms { regions: only(["uae"]), topics: only(["sport"]), greatest_age: 1h }
  request = one_of_each_tag(
    [("box", both)],
    [
      story("x", 90.0, region: "uae", topic: "sport", age: 2h),
      story("y", 10.0, region: "uae", topic: "sport"),
    ],
  )
  expect layout(request) == ["-", "-", "y"]
  expect left_off(request) == [("x", [:place_kept([2])])]
}

test "with more reserved slots than places, the first gets the place" {
  sport = Terms { topics: only(["sport"]) }
  articles = [story("s", 90.0, topic: "sport"), story("t", 80.0, topic: "sport"), story("p", 1.0)]
  request = with_topic_limit(lead_side_and_box([("side", sport), ("box", sport)], articles), 1)
  expect layout(request) == ["p", "s", "-"]
  expect left_off(request) == [("t", [:limit_reached(:topic, [1])])]
}

test "only what a slot takes decides whether it's reserved, and not what it refuses" {
  articles = [story("s", 90.0, topic: "sport"), story("p", 10.0, topic: "politics")]
  var box = Terms { topics: Tags { ..only(["sport", "culture"]), refuses: Set.of(["culture"]) } }
  expect layout(with_topic_limit(lead_side_and_box([("box", box)], articles), 1)) == ["s", "p", "-"]

  box.topics.takes = Set.of(["sport"])
  expect layout(with_topic_limit(lead_side_and_box([("box", box)], articles), 1)) == ["p", "-", "s"]
}

// Releases.

test "a stale lead is better than none, if the lead is flexible" {
  stale = [story("a", 90.0, age: 6h), story("b", 60.0, age: 6h)]
  flexible = [("lead", Terms { greatest_age: 3h, is_flexible: true })]
  request = lead_side_and_box(flexible, stale)
  expect layout(request) == ["a", "b", "-"]
  expect select(request).unmet == [0] and left_off(request) == []

  strict = lead_side_and_box([("lead", Terms { greatest_age: 3h })], stale)
  expect layout(strict) == ["-", "a", "b"]
  expect select(strict).unmet == [] and left_off(strict) == []

  with_fresh = lead_side_and_box(flexible, stale + [story("f", 5.0)])
  expect layout(with_fresh) == ["f", "a", "b"]
  expect select(with_fresh).unmet == [] and left_off(with_fresh) == []
}

test "a released slot doesn't bring back a retracted article" {
  request = lead_side_and_box(
    [("box", prefers("culture"))],
    [
      story("c", 90.0, topic: "culture"),
      story("d", 80.0, topic: "culture"),
      story("p", 50.0, topic: "politics", retracts: ["d"]),
      story("q", 40.0, topic: "politics"),
    ],
  )
  expect layout(request) == ["c", "p", "q"] and select(request).unmet == [2]
  expect left_off(request) == [("d", [:retracted(2)])]
}

test "one release may lead to another, and a released slot stays so" {
  terms = [("lead", prefers("oil")), ("side", prefers("sport")), ("box", prefers("culture"))]
  request = lead_side_and_box(terms, [
    story("s", 90.0, topic: "sport"),
    story("c", 80.0, topic: "culture"),
    story("p", 70.0),
    story("q", 60.0),
  ])
  expect layout(request) == ["s", "c", "p"] and select(request).unmet == [0, 1, 2]
  expect left_off(request) == [("q", [:page_full])]
}

test "a released slot isn't unmet if it ends up with an article that meets its terms" {
  // At first t takes side, and its publisher's one slot. Once lead is released, p has t's event.
  terms = [("lead", prefers("oil")), ("side", prefers("arts")), ("box", prefers("sport"))]
  var request = lead_side_and_box(terms, [
    story("p", 90.0, event: "t"),
    story("t", 80.0, publisher: "big", topic: "arts"),
    story("q", 70.0),
    story("s", 60.0, publisher: "big", topic: "sport"),
  ])
  request.publishers.usual = 1
  expect layout(request) == ["p", "q", "s"] and select(request).unmet == [0, 1]
}

test "a place isn't kept for a slot that nothing fills" {
  request = fresh_sport_box(1h + 1s)
  expect layout(request) == ["s", "p", "-"] and select(request).unmet == []
  expect left_off(request) == [("t", [:limit_reached(:topic, [0]), :no_slot]), ("b", [:no_slot])]
}

// Releasing one at a time would fill a slot here, but the owner chose all at once.
test "two slots that shut out each other's only article are released together" {
  request = uae_side_and_sport_box([story("x", 90.0, region: "uae", topic: "sport")])
  expect layout(request) == ["x", "-", "-"]
}

// At first sport's one place is kept for box, which shuts u out of side. So both are released.
test "a flexible slot may be opened though it would have been filled if it weren't flexible" {
  terms = [
    ("side", Terms { regions: only(["uae"]) }),
    ("box", Terms { topics: only(["sport"]), greatest_age: 1h }),
  ]
  articles = [
    story("p", 60.0, region: "egypt", topic: "politics"),
    story("q", 50.0, region: "egypt", topic: "business"),
    story("u", 40.0, region: "uae", topic: "sport", age: 2h),
  ]

  var request = with_topic_limit(lead_side_and_box(terms, articles), 1)
  expect layout(request) == ["p", "u", "-"] and select(request).unmet == []
  expect left_off(request) == [("q", [:no_slot])]

  request.terms["side"].is_flexible = true
  expect layout(request) == ["p", "q", "-"] and select(request).unmet == [1]
  expect left_off(request) == [("u", [:no_slot])]
}
