// What the caller passes in.

pub data Article {
  id: Text,

  // Articles about the same happening share an event.
  event: Text,

  // The article's source.
  publisher: Text,
  region: Text,
  topic: Text,

  // How good the article would be if it were new. Higher is better.
  score: F64,
  age: Duration,

  // The ids of the articles that this one corrects or retracts. They needn't be in the request.
  corrects: List<Text> = [],
  retracts: List<Text> = [],
}

// The age at which an article counts for half of its score.
pub type HalfLife = Duration where it > 0s, "the half-life has to be more than zero"

// The kinds of tag that a page is balanced by.
pub type Facet = publisher | region | topic

pub fn Article.tag(self, facet: Facet) -> Str {
  match facet {
    :publisher => @publisher
    :region => @region
    :topic => @topic
  }
}

// How many slots each publisher, each region or each topic may have.
pub data Limit {
  // The limit for one that has no exception. If this is none, it may have any number.
  usual: Size? = none,
  exceptions: Map<Text, Size> = Map(),
}

// The regions, or the topics, that a slot takes and refuses. An empty set is no term.
pub data Tags { takes: Set<Text> = Set(), refuses: Set<Text> = Set() }

pub type GreatestAge = Duration where it >= 0s, "a greatest age can't be negative"

// What a slot is for.
pub data Terms {
  regions: Tags = Tags {},
  topics: Tags = Tags {},
  greatest_age: GreatestAge? = none,

  // Once a making of the page leaves the slot empty, it accepts every article. It stays open even
  // if a later making could have filled it on its terms.
  is_flexible: Bool = false,
}

// An editor's choice of an article, by its id, for a slot, by its name.
pub data Pin { article: Text, slot: Text }

pub data Request {
  articles: List<Article>,

  // The names of the page's slots, most prominent first.
  slots: List<Text>,

  // The terms of the slots that have any, by their names.
  terms: Map<Text, Terms> = Map(),
  half_life: HalfLife,
  publishers: Limit = Limit {},
  regions: Limit = Limit {},
  topics: Limit = Limit {},

  // Of two pins that conflict, the earlier one stands.
  pins: List<Pin> = [],

  // The ids of articles that editors want off the page. An exclusion beats a pin.
  exclusions: List<Text> = [],
}

pub fn Request.find_slot(self, name: Str) -> Size? { @slots.find_where(slot => slot == name) }

// Returns how many slots the articles with this tag may have, or none if there's no limit.
pub fn Request.allowance(self, facet: Facet, tag: Str) -> Size? {
  match facet {
    :publisher => @publishers.allowance(tag)
    :region => @regions.allowance(tag)
    :topic => @topics.allowance(tag)
  }
}

fn Limit.allowance(self, tag: Str) -> Size? { @exceptions.get(tag) else @usual }
