// Builds inputs for the tests.

import ./request { Article, Request }

// Returns a new article that shares no tag with any other, unless it's given one.
pub fn story(
  id: Str,
  score: F64,
  event: Str? = none,
  publisher: Str? = none,
  region: Str? = none,
  topic: Str? = none,
  age: Duration = 0s,
  corrects: List<Text> = [],
  retracts: List<Text> = [],
) -> Article {
  Article {
    id,
    event: event else id,
    publisher: publisher else id,
    region: region else id,
    topic: topic else id,
    score,
    age,
    corrects,
    retracts,
  }
}

// Returns a request for a page whose slots are named "0", "1" and so on.
pub fn request_for(slot_count: Size, articles: [Article]) -> Request {
  Request { articles, slots: List.filled_by(slot_count, slot => "{slot}"), half_life: 6h }
}
