// The terms that select's claims use. They're written from the spec, and call none of the code that
// they judge, so that one slip can't change both.

import ./page { Omission, Placement, Reason }
import ./request { Article, Facet, Request }

// The page has the request's slots, and breaks none of the rules.
pub spec fn is_legal(request: Request, slots: [Placement?]) -> Bool {
  is_page_for(request, slots)
    and has_no_event_twice(request, slots)
    and is_within_limits(request, slots)
    and has_nothing_barred(request, slots)
}

pub spec fn is_page_for(request: Request, slots: [Placement?]) -> Bool {
  slots.size == request.slots.size and every held in slots {
    if held is some(placed) { placed.article < request.articles.size }
  }
}

pub spec fn has_no_event_twice(request: Request, slots: [Placement?]) -> Bool {
  every event: Text { slots.count(held => covers(request, held, event)) <= 1 }
}

pub spec fn is_within_limits(request: Request, slots: [Placement?]) -> Bool {
  every facet: Facet {
    every tag: Text {
      if limit_for(request, facet, tag) is some(limit) {
        share(request, slots, facet, tag) <= limit
      }
    }
  }
}

pub spec fn has_nothing_barred(request: Request, slots: [Placement?]) -> Bool {
  every held in slots {
    if article_in(request, held) is some(article) { not is_barred(request, article.id) }
  }
}

// Its correction or its retraction is in the input, or an editor excluded it.
pub spec fn is_barred(request: Request, id: Str) -> Bool {
  request.exclusions.has(id)
    or any notice in request.articles { notice.corrects.has(id) or notice.retracts.has(id) }
}

// How many slots a publisher, a region or a topic has.
pub spec fn share(request: Request, slots: [Placement?], facet: Facet, tag: Str) -> Int {
  slots.count(held => has_tag(request, held, facet, tag))
}

pub spec fn limit_for(request: Request, facet: Facet, tag: Str) -> Size? {
  limit = match facet {
    :publisher => request.publishers
    :region => request.regions
    :topic => request.topics
  }

  if limit.exceptions.has(tag) { limit.exceptions[tag] } else { limit.usual }
}

pub spec fn covers(request: Request, held: Placement?, event: Str) -> Bool {
  article_in(request, held) is some(article) and article.event == event
}

pub spec fn has_tag(request: Request, held: Placement?, facet: Facet, tag: Str) -> Bool {
  article_in(request, held) is some(article) and tag_of(article, facet) == tag
}

pub spec fn tag_of(article: Article, facet: Facet) -> Str {
  match facet {
    :publisher => article.publisher
    :region => article.region
    :topic => article.topic
  }
}

spec fn article_in(request: Request, held: Placement?) -> Article? {
  placed = try held
  if placed.article < request.articles.size { request.articles[placed.article] } else { none }
}

// The article could be added to the page without breaking a rule, given a free slot.
pub spec fn fits(request: Request, slots: [Placement?], article: Article) -> Bool {
  not is_barred(request, article.id)
    and not slots.any(held => covers(request, held, article.event))
    and has_room(request, slots, :publisher, article.publisher)
    and has_room(request, slots, :region, article.region)
    and has_room(request, slots, :topic, article.topic)
}

pub spec fn has_room(request: Request, slots: [Placement?], facet: Facet, tag: Str) -> Bool {
  if limit_for(request, facet, tag) is some(limit) {
    share(request, slots, facet, tag) < limit
  } else {
    true
  }
}

// How many slots have the article at this position.
pub spec fn times_placed(slots: [Placement?], article: Int) -> Int {
  slots.count(held => held is some(placed) and placed.article == article)
}

pub spec fn times_omitted(omissions: [Omission], article: Int) -> Int {
  omissions.count(omission => omission.article == article)
}

pub spec fn accounts_for_every_article(
  request: Request,
  slots: [Placement?],
  omissions: [Omission],
) -> Bool {
  every article in 0..request.articles.size {
    times_placed(slots, article) + times_omitted(omissions, article) == 1
  }
}

pub spec fn explains_omissions(
  request: Request,
  slots: [Placement?],
  omissions: [Omission],
) -> Bool {
  every omission in omissions {
    omission.article < request.articles.size
      and not omission.reasons.is_empty()
      and every reason in omission.reasons {
        is_true(request, slots, request.articles[omission.article], reason)
      }
  }
}

// The reason is one that keeps this article off this page.
pub spec fn is_true(
  request: Request,
  slots: [Placement?],
  article: Article,
  reason: Reason,
) -> Bool {
  match reason {
    :retracted(at) => at < request.articles.size and request.articles[at].retracts.has(article.id)
    :corrected(at) => at < request.articles.size and request.articles[at].corrects.has(article.id)
    :excluded => request.exclusions.has(article.id)
    :same_event(slot) => slot < slots.size and covers(request, slots[slot], article.event)
    :limit_reached(facet, held) => limit_for(request, facet, tag_of(article, facet)) is some(limit)
      and held.size >= limit
      and all_have_tag(request, slots, held, facet, tag_of(article, facet))
    :page_full => is_full(slots)
    :unknown_article | :unknown_slot | :slot_taken(_) | :pinned_elsewhere(_) => false
  }
}

// These are different slots, and each has an article with the tag.
pub spec fn all_have_tag(
  request: Request,
  slots: [Placement?],
  held: [Size],
  facet: Facet,
  tag: Str,
) -> Bool {
  (every i in 1..held.size { held[i - 1] < held[i] }) and every slot in held {
    slot < slots.size and has_tag(request, slots[slot], facet, tag)
  }
}

pub spec fn is_full(slots: [Placement?]) -> Bool {
  every held in slots { held is not none }
}

pub spec fn wastes_no_slot(request: Request, slots: [Placement?]) -> Bool {
  is_full(slots) or every article in request.articles { not fits(request, slots, article) }
}
