import ./request { Article }
import ./samples { request_for, story }
import ./screening { screen }

// Returns the id of the article that a pin of "a" would pass to, or "-".
fn successor(articles: [Article], exclusions: List<Text> = []) -> Text {
  request = Request { ..request_for(0, articles), exclusions }
  found = find_successor(request, Bars(request), screen(request).0, "a")
  found.map(at => articles[at].id) else "-"
}

fn correction(id: Str, age: Duration, score: F64 = 1.0) -> Article {
  story(id, score, age: age, corrects: ["other", "a"])
}

test "only a correction of the id is its successor" {
  expect successor([]) == "-"
  expect successor([story("a", 9.0), story("b", 1.0, corrects: ["other"])]) == "-"
  expect successor([story("b", 9.0), correction("c", 9000h)]) == "c"
}

test "the newest correction is chosen, whatever its score, and then the lowest id" {
  articles = [correction("b", 1h + 1us, 99.0), correction("d", 1h, 99.0), correction("c", 1h, 0.0)]
  expect successor(each(articles, articles.reversed())) == "c"
}

test "a correction that's dated ahead is no newer than a new one" {
  expect successor([correction("c", -24h), correction("b", each(0s, -1h))]) == "b"
  expect successor([correction("c", -24h), correction("b", 1us)]) == "c"
}

test "an id that's also retracted or excluded has no successor" {
  expect successor([correction("b", 0s)], ["a"]) == "-"
  expect successor([correction("b", 0s), story("r", each(1.0, -1.0), retracts: ["a"])]) == "-"
  expect successor([story("b", 1.0, corrects: ["a"], retracts: ["a"])]) == "-"
}

test "a correction that's set aside, withdrawn or excluded is skipped" {
  older = correction("c", 2h)
  newer = correction("b", 1h)
  expect successor([older, correction("b", -25h)]) == "c"
  expect successor([older, story("b", 1.0), newer]) == "c"
  expect successor([older, newer, story("n", 1.0, corrects: ["b"])]) == "c"
  expect successor([older, newer, story("n", 1.0, retracts: ["b"])]) == "c"
  expect successor([older, newer], ["b"]) == "c"
  expect successor([older, newer], ["b", "c"]) == "-"
}

test "an article isn't its own successor, and nor is one that it corrects in turn" {
  expect successor([correction("a", 0s)]) == "-"
  expect successor([story("a", 1.0), correction("a", 0s)]) == "-"
  expect successor([story("a", 1.0, corrects: ["b"]), correction("b", 0s)]) == "-"
}
