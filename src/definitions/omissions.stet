// When an omitted article's reasons are true, and when they're complete.

part of promises

// The reason is one that keeps this article off this page.
pub spec fn is_true_of_article(
  request: Request,
  slots: [Placement?],
  article: Article,
  reason: Reason,
) -> Bool {
  match reason {
    :retracted(at) => at < request.articles.size and request.articles[at].retracts.has(article.id)
    :corrected(at) => at < request.articles.size and request.articles[at].corrects.has(article.id)
    :excluded => request.exclusions.has(article.id)
    :same_event(slot) => slot < slots.size and covers(request, slots[slot], article.event)
    :limit_reached(facet, held) => limit_for(request, facet, tag_of(article, facet)) is some(limit)
      and held.size >= limit
      and all_have_tag(request, slots, held, facet, tag_of(article, facet))
    :page_full => is_full(slots)
    :no_slot
      | :place_kept(_)
      | :unknown_article
      | :set_aside
      | :unknown_slot
      | :slot_taken(_)
      | :pinned_elsewhere(_) => false
  }
}

// These are different slots, and each has an article with the tag.
pub spec fn all_have_tag(
  request: Request,
  slots: [Placement?],
  held: [Size],
  facet: Facet,
  tag: Str,
) -> Bool {
  (every i in 1..held.size { held[i - 1] < held[i] }) and every slot in held {
    slot < slots.size and has_tag(request, slots[slot], facet, tag)
  }
}

pub spec fn lists_all_in_the_way(
  request: Request,
  slots: [Placement?],
  omission: Omission,
) -> Bool {
  omission.article < request.articles.size
    and lists_every_obstacle(request, slots, request.articles[omission.article], omission.reasons)
    and (if is_full(slots) { omission.reasons.has(:page_full) })
}

// Each rule that adding the article to this page would break is among the reasons.
pub spec fn lists_every_obstacle(
  request: Request,
  slots: [Placement?],
  article: Article,
  reasons: [Reason],
) -> Bool {
  lists_every_bar(request, article.id, reasons)
    and (if slots.any(held => covers(request, held, article.event)) {
      reasons.any(reason => reason is :same_event(_))
    })
    and every facet: Facet {
      has_room(request, slots, facet, tag_of(article, facet))
        or reasons.any(reason => reason is :limit_reached(reached, _) and reached == facet)
    }
}

// Of several retractions or several corrections, it's the first in the input that has to be named.
pub spec fn lists_every_bar(request: Request, id: Str, reasons: [Reason]) -> Bool {
  (if request.articles.find_where(notice => notice.retracts.has(id)) is some(first) {
    reasons.any(reason => reason is :retracted(at) and at == first)
  })
    and (if request.articles.find_where(notice => notice.corrects.has(id)) is some(first) {
      reasons.any(reason => reason is :corrected(at) and at == first)
    })
    and (if request.exclusions.has(id) { reasons.has(:excluded) })
}

spec fn blames(reason: Reason, slot: Int) -> Bool {
  match reason {
    :same_event(other) | :slot_taken(other) | :pinned_elsewhere(other) => other == slot
    :limit_reached(_, held) => held.any(other => other == slot)
    :page_full => true
    :no_slot | :place_kept(_) => false
    :retracted(_) | :corrected(_) | :excluded | :unknown_article | :set_aside | :unknown_slot =>
      false
  }
}

// If the article can take no slot on this page, its last reason says why. No other reason is of
// those kinds.
pub spec fn ends_with_any_lack_of_slot(
  request: Request,
  released: [Bool],
  slots: [Placement?],
  article: Article,
  reasons: [Reason],
) -> Bool {
  last = reasons.last() else return false
  has_a_slot = any slot in 0..slots.size { may_take(request, released, slots, slot, article) }
  (if has_a_slot {
    not is_lack_of_slot(last)
  } else {
    says_why_no_slot(request, released, slots, article, last)
  }) and every at in 0..reasons.size - 1 { not is_lack_of_slot(reasons[at]) }
}

// The article can take no slot on this page, and the reason is the one that says why.
pub spec fn says_why_no_slot(
  request: Request,
  released: [Bool],
  slots: [Placement?],
  article: Article,
  reason: Reason,
) -> Bool {
  is_accepted = any slot in 0..slots.size {
    is_free(slots, slot) and accepts(request, released, slot, article)
  }

  if reason is :page_full { return is_full(slots) }
  if reason is :no_slot { return not is_full(slots) and not is_accepted }
  :place_kept(kept) = reason else return false
  is_accepted
    and (every slot in 0..slots.size { not may_take(request, released, slots, slot, article) })
    and (every i in 1..kept.size { kept[i - 1] < kept[i] })
    and (every slot in kept { is_kept_from(request, released, slots, slot, article) })
    and every slot in 0..slots.size {
      if is_kept_from(request, released, slots, slot, article) { kept.any(each => each == slot) }
    }
}

pub spec fn is_lack_of_slot(reason: Reason) -> Bool {
  reason is :page_full or says_free_slots_were_closed(reason)
}

// These reasons are only true of the page at the article's turn, so explains_lack_of_slots judges
// them.
pub spec fn says_free_slots_were_closed(reason: Reason) -> Bool {
  reason is :no_slot | :place_kept(_)
}

pub spec fn accounts_for_all_that_stand(
  request: Request,
  slots: [Placement?],
  omissions: [Omission],
) -> Bool {
  every at in 0..request.articles.size {
    times_placed(slots, at) + times_omitted(omissions, at) == Int(stands(request, at))
  }
}

// How many slots have the article at this position.
pub spec fn times_placed(slots: [Placement?], article: Int) -> Int {
  slots.count(held => held is some(placed) and placed.article == article)
}

pub spec fn times_omitted(omissions: [Omission], article: Int) -> Int {
  omissions.count(omission => omission.article == article)
}
