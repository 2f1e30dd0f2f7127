import ./samples { request_for, story }

fn faults_in(articles: [Article]) -> List<(Size, List<Fault>)> {
  screen(request_for(0, articles)).1.map(entry => (entry.article, entry.faults))
}

test "an article needs an id, an event and a publisher, but no region or topic" {
  expect faults_in([story("", 1.0, event: "e", publisher: "p")]) == [(0, [:no_id])]
  expect faults_in([story("a", 1.0, event: "")]) == [(0, [:no_event])]
  expect faults_in([story("a", 1.0, publisher: "")]) == [(0, [:no_publisher])]
  expect faults_in([story("a", 1.0, region: "", topic: "")]) == []
}

test "a score has to be a finite number that isn't negative" {
  bad = each(-0.5, -F64.from_bits(1), F64.infinity(), -F64.infinity(), 0.0 / 0.0)
  expect faults_in([story("a", bad)]) == [(0, [:bad_score])]
  expect faults_in([story("a", 0.0), story("b", -0.0), story("c", F64.max_value())]) == []
}

test "an article may be dated up to 24 hours ahead, and may be any age" {
  longest = Duration.from_seconds(Int.max_value())
  expect faults_in([story("a", 1.0, age: each(-24h, 0s, longest))]) == []
  expect faults_in([story("a", 1.0, age: each(-24h - 1us, -longest))]) == [(0, [:postdated])]
}

test "the first sound copy stands, and a faulty one after it is a repeat too" {
  copies = [story("a", -1.0), story("a", -1.0), story("a", 1.0), story("a", 9.0), story("a", -1.0)]
  expect screen(request_for(0, copies)).0.positions == [2]
  expect faults_in(copies)
    == [(0, [:bad_score]), (1, [:bad_score]), (3, [:repeated_id]), (4, [:bad_score, :repeated_id])]
}

test "an article gets every fault that it has, in order" {
  expect faults_in([story("", -1.0, age: -25h)])
    == [(0, [:no_id, :no_event, :no_publisher, :bad_score, :postdated])]
  expect faults_in([story("a", 1.0), story("a", 1.0, age: -25h)])
    == [(1, [:postdated, :repeated_id])]
}
