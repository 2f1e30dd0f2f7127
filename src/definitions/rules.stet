// Events, limits and bars, and whether an article fits on a page.

part of promises

// The page has the request's slots, and breaks none of the rules.
pub spec fn is_legal(request: Request, slots: [Placement?]) -> Bool {
  is_page_for(request, slots)
    and has_no_event_twice(request, slots)
    and is_within_limits(request, slots)
    and has_nothing_barred(request, slots)
    and has_nothing_set_aside(request, slots)
}

// The article could be added to the page without breaking a rule, given a free slot.
pub spec fn fits(request: Request, slots: [Placement?], article: Article) -> Bool {
  not is_barred(request, article.id)
    and not slots.any(held => covers(request, held, article.event))
    and has_room(request, slots, :publisher, article.publisher)
    and has_room(request, slots, :region, article.region)
    and has_room(request, slots, :topic, article.topic)
}

// Its correction or its retraction is in the input, or an editor excluded it.
pub spec fn is_barred(request: Request, id: Str) -> Bool {
  request.exclusions.has(id)
    or any notice in request.articles { notice.corrects.has(id) or notice.retracts.has(id) }
}

pub spec fn has_room(request: Request, slots: [Placement?], facet: Facet, tag: Str) -> Bool {
  if limit_for(request, facet, tag) is some(limit) {
    share(request, slots, facet, tag) < limit
  } else {
    true
  }
}

// How many slots a publisher, a region or a topic has.
pub spec fn share(request: Request, slots: [Placement?], facet: Facet, tag: Str) -> Int {
  slots.count(held => has_tag(request, held, facet, tag))
}

pub spec fn limit_for(request: Request, facet: Facet, tag: Str) -> Size? {
  limit = match facet {
    :publisher => request.publishers
    :region => request.regions
    :topic => request.topics
  }

  if limit.exceptions.has(tag) { limit.exceptions[tag] } else { limit.usual }
}

pub spec fn covers(request: Request, held: Placement?, event: Str) -> Bool {
  article_in(request, held) is some(article) and article.event == event
}

pub spec fn has_tag(request: Request, held: Placement?, facet: Facet, tag: Str) -> Bool {
  article_in(request, held) is some(article) and tag_of(article, facet) == tag
}

pub spec fn tag_of(article: Article, facet: Facet) -> Str {
  match facet {
    :publisher => article.publisher
    :region => article.region
    :topic => article.topic
  }
}

spec fn article_in(request: Request, held: Placement?) -> Article? {
  placed = try held
  if placed.article < request.articles.size { request.articles[placed.article] } else { none }
}

pub spec fn is_free(slots: [Placement?], slot: Int) -> Bool {
  0 <= slot < slots.size and slots[slot] is none
}

pub spec fn is_full(slots: [Placement?]) -> Bool {
  every held in slots { held is not none }
}
