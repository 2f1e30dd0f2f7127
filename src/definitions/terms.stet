// Which articles a slot accepts, and which slots places are kept for.

part of promises

pub spec fn terms_of(request: Request, slot: Int) -> Terms? {
  if 0 <= slot < request.slots.size { request.terms.get(request.slots[slot]) } else { none }
}

// The article meets the terms that the caller gave the slot, if there are any.
pub spec fn meets_terms(request: Request, slot: Int, article: Article) -> Bool {
  if terms_of(request, slot) is some(terms) {
    lets_in(terms.regions, article.region)
      and lets_in(terms.topics, article.topic)
      and (if terms.greatest_age is some(greatest) { age_of(article) <= greatest })
  }
}

spec fn lets_in(tags: Tags, tag: Str) -> Bool {
  not tags.refuses.has(tag) and (if tags.takes.size > 0 { tags.takes.has(tag) })
}

pub spec fn is_unmet(request: Request, slots: [Placement?], slot: Int) -> Bool {
  0 <= slot < slots.size
    and article_in(request, slots[slot]) is some(article)
    and not meets_terms(request, slot, article)
}

pub spec fn is_flexible(request: Request, slot: Int) -> Bool {
  terms_of(request, slot) is some(terms) and terms.is_flexible
}

pub spec fn may_hold(request: Request, slot: Int, article: Article) -> Bool {
  is_flexible(request, slot) or meets_terms(request, slot, article)
}

pub spec fn is_released(released: [Bool], slot: Int) -> Bool {
  0 <= slot < released.size and released[slot]
}

pub spec fn accepts(request: Request, released: [Bool], slot: Int, article: Article) -> Bool {
  meets_terms(request, slot, article)
    or (is_released(released, slot) and is_flexible(request, slot))
}

pub spec fn is_reserved(
  request: Request,
  released: [Bool],
  slot: Int,
  facet: Facet,
  tag: Str,
) -> Bool {
  terms = terms_of(request, slot) else return false
  takes = if facet == :region { terms.regions.takes } else { terms.topics.takes }
  facet != :publisher and takes.size == 1 and takes.has(tag) and not is_released(released, slot)
}

// How many free slots are reserved for the tag.
pub spec fn free_reserved(
  request: Request,
  released: [Bool],
  slots: [Placement?],
  facet: Facet,
  tag: Str,
) -> Int {
  range_list(0, slots.size)
    .count(slot => is_free(slots, slot) and is_reserved(request, released, slot, facet, tag))
}

// The tag has places left under its limit, but no more of them than it has free reserved slots.
pub spec fn is_down_to_kept_places(
  request: Request,
  released: [Bool],
  slots: [Placement?],
  facet: Facet,
  tag: Str,
) -> Bool {
  limit = limit_for(request, facet, tag) else return false
  left = limit - share(request, slots, facet, tag)
  0 < left <= free_reserved(request, released, slots, facet, tag)
}

// The slot is free, and reserved for the article's region or topic, which is down to kept places.
pub spec fn is_kept_from(
  request: Request,
  released: [Bool],
  slots: [Placement?],
  slot: Int,
  article: Article,
) -> Bool {
  for_region = is_down_to_kept_places(request, released, slots, :region, article.region)
    and is_reserved(request, released, slot, :region, article.region)
  for_topic = is_down_to_kept_places(request, released, slots, :topic, article.topic)
    and is_reserved(request, released, slot, :topic, article.topic)
  is_free(slots, slot) and (for_region or for_topic)
}

// The slot is free and accepts the article, and no kept place shuts the article out of it.
pub spec fn may_take(
  request: Request,
  released: [Bool],
  slots: [Placement?],
  slot: Int,
  article: Article,
) -> Bool {
  is_free(slots, slot)
    and accepts(request, released, slot, article)
    and (if is_down_to_kept_places(request, released, slots, :region, article.region) {
      is_reserved(request, released, slot, :region, article.region)
    })
    and (if is_down_to_kept_places(request, released, slots, :topic, article.topic) {
      is_reserved(request, released, slot, :topic, article.topic)
    })
}

pub spec fn is_first_to_take(
  request: Request,
  released: [Bool],
  slots: [Placement?],
  slot: Int,
  article: Article,
) -> Bool {
  may_take(request, released, slots, slot, article)
    and every above in 0..slot { not may_take(request, released, slots, above, article) }
}
