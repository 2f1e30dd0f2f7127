import ./src/page { Reason }
import ./src/samples { request_for, story }

// Returns the id in each slot, or "-" for an empty one.
fn layout(request: Request) -> List<Text> {
  select(request).slots
    .map(held => held.map(placed => request.articles[placed.article].id) else "-")
}

fn left_off(request: Request) -> List<(Text, List<Reason>)> {
  select(request).omissions
    .map(omission => (request.articles[omission.article].id, omission.reasons))
}

test "the strongest articles get the most prominent slots" {
  request = request_for(2, [story("d", 1.0), story("b", 8.0), story("c", 5.0), story("a", 9.0)])
  expect layout(request) == ["a", "b"]
  expect left_off(request) == [("c", [:page_full]), ("d", [:page_full])]
}

test "one big event takes one slot, even if that leaves another empty" {
  request = request_for(3, [
    story("a", 9.0, event: "summit"),
    story("b", 8.0, event: "summit"),
    story("c", 1.0),
  ])
  expect layout(request) == ["a", "c", "-"]
  expect left_off(request) == [("b", [:same_event(0)])]
}

test "fresh coverage represents an event in place of stale coverage" {
  request = request_for(1, [
    story("stale", 9.0, event: "summit", age: 12h),
    story("fresh", 4.0, event: "summit"),
  ])
  expect select(request).slots[0]?.strength == 4.0
  expect select(request).omissions[0].strength == 2.25
  expect left_off(request) == [("stale", [:same_event(0), :page_full])]
}

test "a page may have no articles, or no slots" {
  expect layout(request_for(2, [])) == ["-", "-"]
  expect left_off(request_for(0, [story("a", 1.0)])) == [("a", [:page_full])]
}
