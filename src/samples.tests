// Builds inputs for the tests.

import ./request { Article }

// Returns a new article that shares no tag with any other, unless it's given one.
pub fn story(
  id: Str,
  score: F64,
  event: Str? = none,
  publisher: Str? = none,
  region: Str? = none,
  topic: Str? = none,
  age: Duration = 0s,
) -> Article {
  Article {
    id,
    event: event else id,
    publisher: publisher else id,
    region: region else id,
    topic: topic else id,
    score,
    age,
  }
}
