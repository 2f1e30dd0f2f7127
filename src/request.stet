// What the caller passes in.

pub data Article {
  id: Text,

  // Articles about the same happening share an event.
  event: Text,

  // The article's source.
  publisher: Text,
  region: Text,
  topic: Text,

  // How good the article would be if it were new. Higher is better.
  score: F64,
  age: Duration,
}

// The age at which an article counts for half of its score.
pub type HalfLife = Duration where it > 0s, "the half-life has to be more than zero"

pub data Request {
  articles: List<Article>,

  // The names of the page's slots, most prominent first.
  slots: List<Text>,
  half_life: HalfLife,
}
