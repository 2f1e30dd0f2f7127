import ./request { Article, Pin }
import ./samples { request_for, story }
import ./screening { screen }

// Returns the id of the correction where a pin of "a" would stop, or "-".
fn stop(articles: [Article], exclusions: List<Text> = []) -> Text {
  request = Request {
    ..request_for(0, articles),
    pins: [Pin { article: "a", slot: "0" }],
    exclusions,
  }

  found = find_stops(request, Bars(request), screen(request).0)[0]
  found.map(at => articles[at].id) else "-"
}

fn correction(id: Str, age: Duration, score: F64 = 1.0) -> Article {
  story(id, score, event: "a", age: age, corrects: ["other", "a"])
}

test "only a correction of the id is its successor" {
  expect stop([]) == "-"
  expect stop([story("a", 9.0), story("b", 1.0, corrects: ["other"])]) == "-"
  expect stop([story("b", 9.0), correction("c", 9000h)]) == "c"
}

test "the newest correction is chosen, whatever its score, and then the lowest id" {
  articles = [correction("b", 1h + 1us, 99.0), correction("d", 1h, 99.0), correction("c", 1h, 0.0)]
  expect stop(each(articles, articles.reversed())) == "c"
}

test "a correction that's dated ahead is newer than one with an earlier date" {
  expect stop([correction("c", -24h), correction("b", each(0s, -1h))]) == "c"
  expect stop([correction("c", -24h), correction("b", -24h)]) == "b"
  expect stop([correction("c", -24h), correction("b", 1us)]) == "c"
}

test "an id that's also retracted or excluded has no successor" {
  expect stop([correction("b", 0s)], ["a"]) == "-"
  expect stop([correction("b", 0s), story("r", each(1.0, -1.0), retracts: ["a"])]) == "-"
  expect stop([story("b", 1.0, corrects: ["a"], retracts: ["a"])]) == "-"
}

test "a correction that's set aside is skipped" {
  expect stop([correction("c", 2h), correction("b", -25h)]) == "c"
  expect stop([correction("c", 2h), story("b", 1.0), correction("b", 1h)]) == "c"
}

test "a pin stops at a correction that's barred, if nothing may take it further" {
  older = correction("c", 2h)
  newer = correction("b", 1h)
  next = story("n", 1.0, event: "a", corrects: ["b"])
  expect stop([older, newer, next]) == "n"
  expect stop([older, newer, Article { ..next, event: "other" }]) == "b"
  expect stop([older, newer, Article { ..next, score: -1.0 }]) == "b"
  expect stop([older, newer, next, story("r", 1.0, retracts: ["b"])]) == "b"
  expect stop([older, newer, next], each(["b"], ["b", "c"])) == "b"
}

test "a pin stops nowhere if its steps lead round in a ring" {
  expect stop([correction("a", 0s)]) == "-"
  expect stop([story("a", 1.0), correction("a", 0s)]) == "-"
  expect stop([story("a", 1.0, corrects: ["b"]), correction("b", 0s)]) == "-"
  expect stop([correction("c", 1h), story("b", 1.0, corrects: ["a", "b"])]) == "-"
}

test "a ring that's broken by an exclusion, or left for a newer correction, is no ring" {
  ring = [story("a", 1.0, age: 1h, corrects: ["b"]), correction("b", 1h)]
  expect stop(ring, ["b"]) == "b"
  expect stop(ring + [story("c", 1.0, event: "a", corrects: ["b"])]) == "c"
}
