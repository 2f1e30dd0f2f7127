// The terms that select's claims use. They're written from the spec, and call none of the code that
// they judge, so that one slip can't change both.

import ./page { Conflict, Fault, Omission, PassedPin, Placement, Reason, SetAside, Stop }
import ./request { Article, Facet, HalfLife, Pin, Request, Tags, Terms }
import ./validation { Problem }

// The page has the request's slots, and breaks none of the rules.
pub spec fn is_legal(request: Request, slots: [Placement?]) -> Bool {
  is_page_for(request, slots)
    and has_no_event_twice(request, slots)
    and is_within_limits(request, slots)
    and has_nothing_barred(request, slots)
    and has_nothing_set_aside(request, slots)
}

pub spec fn is_page_for(request: Request, slots: [Placement?]) -> Bool {
  slots.size == request.slots.size and every held in slots {
    if held is some(placed) { placed.article < request.articles.size }
  }
}

pub spec fn has_no_event_twice(request: Request, slots: [Placement?]) -> Bool {
  every event: Text { slots.count(held => covers(request, held, event)) <= 1 }
}

pub spec fn is_within_limits(request: Request, slots: [Placement?]) -> Bool {
  every facet: Facet {
    every tag: Text {
      if limit_for(request, facet, tag) is some(limit) {
        share(request, slots, facet, tag) <= limit
      }
    }
  }
}

pub spec fn has_nothing_barred(request: Request, slots: [Placement?]) -> Bool {
  every held in slots {
    if article_in(request, held) is some(article) { not is_barred(request, article.id) }
  }
}

pub spec fn has_nothing_set_aside(request: Request, slots: [Placement?]) -> Bool {
  every held in slots {
    if held is some(placed) { stands(request, placed.article) }
  }
}

// Its correction or its retraction is in the input, or an editor excluded it.
pub spec fn is_barred(request: Request, id: Str) -> Bool {
  request.exclusions.has(id)
    or any notice in request.articles { notice.corrects.has(id) or notice.retracts.has(id) }
}

// How many slots a publisher, a region or a topic has.
pub spec fn share(request: Request, slots: [Placement?], facet: Facet, tag: Str) -> Int {
  slots.count(held => has_tag(request, held, facet, tag))
}

pub spec fn limit_for(request: Request, facet: Facet, tag: Str) -> Size? {
  limit = match facet {
    :publisher => request.publishers
    :region => request.regions
    :topic => request.topics
  }

  if limit.exceptions.has(tag) { limit.exceptions[tag] } else { limit.usual }
}

pub spec fn covers(request: Request, held: Placement?, event: Str) -> Bool {
  article_in(request, held) is some(article) and article.event == event
}

pub spec fn has_tag(request: Request, held: Placement?, facet: Facet, tag: Str) -> Bool {
  article_in(request, held) is some(article) and tag_of(article, facet) == tag
}

pub spec fn tag_of(article: Article, facet: Facet) -> Str {
  match facet {
    :publisher => article.publisher
    :region => article.region
    :topic => article.topic
  }
}

spec fn article_in(request: Request, held: Placement?) -> Article? {
  placed = try held
  if placed.article < request.articles.size { request.articles[placed.article] } else { none }
}

// The article could be added to the page without breaking a rule, given a free slot.
pub spec fn fits(request: Request, slots: [Placement?], article: Article) -> Bool {
  not is_barred(request, article.id)
    and not slots.any(held => covers(request, held, article.event))
    and has_room(request, slots, :publisher, article.publisher)
    and has_room(request, slots, :region, article.region)
    and has_room(request, slots, :topic, article.topic)
}

pub spec fn has_room(request: Request, slots: [Placement?], facet: Facet, tag: Str) -> Bool {
  if limit_for(request, facet, tag) is some(limit) {
    share(request, slots, facet, tag) < limit
  } else {
    true
  }
}

// How many slots have the article at this position.
pub spec fn times_placed(slots: [Placement?], article: Int) -> Int {
  slots.count(held => held is some(placed) and placed.article == article)
}

pub spec fn times_omitted(omissions: [Omission], article: Int) -> Int {
  omissions.count(omission => omission.article == article)
}

pub spec fn accounts_for_every_article(
  request: Request,
  slots: [Placement?],
  omissions: [Omission],
  set_aside: [SetAside],
) -> Bool {
  every at in 0..request.articles.size {
    times_placed(slots, at) + times_omitted(omissions, at) + times_set_aside(set_aside, at) == 1
  }
}

pub spec fn accounts_for_all_that_stand(
  request: Request,
  slots: [Placement?],
  omissions: [Omission],
) -> Bool {
  every at in 0..request.articles.size {
    times_placed(slots, at) + times_omitted(omissions, at) == Int(stands(request, at))
  }
}

pub spec fn explains_omissions(
  request: Request,
  slots: [Placement?],
  omissions: [Omission],
) -> Bool {
  every omission in omissions {
    omission.article < request.articles.size
      and not omission.reasons.is_empty()
      and every reason in omission.reasons {
        says_free_slots_were_closed(reason)
          or is_true_of_article(request, slots, request.articles[omission.article], reason)
      }
  }
}

// These reasons are only true of the page at the article's turn, so explains_lack_of_slots judges
// them.
pub spec fn says_free_slots_were_closed(reason: Reason) -> Bool {
  reason is :no_slot | :place_kept(_)
}

// The reason is one that keeps this article off this page.
pub spec fn is_true_of_article(
  request: Request,
  slots: [Placement?],
  article: Article,
  reason: Reason,
) -> Bool {
  match reason {
    :retracted(at) => at < request.articles.size and request.articles[at].retracts.has(article.id)
    :corrected(at) => at < request.articles.size and request.articles[at].corrects.has(article.id)
    :excluded => request.exclusions.has(article.id)
    :same_event(slot) => slot < slots.size and covers(request, slots[slot], article.event)
    :limit_reached(facet, held) => limit_for(request, facet, tag_of(article, facet)) is some(limit)
      and held.size >= limit
      and all_have_tag(request, slots, held, facet, tag_of(article, facet))
    :page_full => is_full(slots)
    :no_slot
      | :place_kept(_)
      | :unknown_article
      | :set_aside
      | :unknown_slot
      | :slot_taken(_)
      | :pinned_elsewhere(_) => false
  }
}

// Each omission lists all that stood in the article's way when its turn came.
pub spec fn leaves_out_no_reason(
  request: Request,
  slots: [Placement?],
  omissions: [Omission],
) -> Bool {
  every omission in omissions {
    lists_all_in_the_way(request, ahead_of(request, slots, omission.article), omission)
  }
}

// The page with only the pins, and the articles that go before the one at this position.
pub spec fn ahead_of(request: Request, slots: [Placement?], article: Int) -> [Placement?] {
  slots.map(
    held => if held is some(placed)
        and (placed.is_pinned or goes_before(request, placed.article, article)) {
      held
    } else {
      none
    }
  )
}

pub spec fn lists_all_in_the_way(
  request: Request,
  slots: [Placement?],
  omission: Omission,
) -> Bool {
  omission.article < request.articles.size
    and lists_every_obstacle(request, slots, request.articles[omission.article], omission.reasons)
    and (if is_full(slots) { omission.reasons.has(:page_full) })
}

// Each rule that adding the article to this page would break is among the reasons.
pub spec fn lists_every_obstacle(
  request: Request,
  slots: [Placement?],
  article: Article,
  reasons: [Reason],
) -> Bool {
  lists_every_bar(request, article.id, reasons)
    and (if slots.any(held => covers(request, held, article.event)) {
      reasons.any(reason => reason is :same_event(_))
    })
    and every facet: Facet {
      has_room(request, slots, facet, tag_of(article, facet))
        or reasons.any(reason => reason is :limit_reached(reached, _) and reached == facet)
    }
}

// Of several retractions or several corrections, it's the first in the input that has to be named.
pub spec fn lists_every_bar(request: Request, id: Str, reasons: [Reason]) -> Bool {
  (if request.articles.find_where(notice => notice.retracts.has(id)) is some(first) {
    reasons.any(reason => reason is :retracted(at) and at == first)
  })
    and (if request.articles.find_where(notice => notice.corrects.has(id)) is some(first) {
      reasons.any(reason => reason is :corrected(at) and at == first)
    })
    and (if request.exclusions.has(id) { reasons.has(:excluded) })
}

// These are different slots, and each has an article with the tag.
pub spec fn all_have_tag(
  request: Request,
  slots: [Placement?],
  held: [Size],
  facet: Facet,
  tag: Str,
) -> Bool {
  (every i in 1..held.size { held[i - 1] < held[i] }) and every slot in held {
    slot < slots.size and has_tag(request, slots[slot], facet, tag)
  }
}

pub spec fn is_full(slots: [Placement?]) -> Bool {
  every held in slots { held is not none }
}

// If a slot is empty, no article that stands and may be in it could be added to the page as it is.
pub spec fn wastes_no_slot(request: Request, slots: [Placement?]) -> Bool {
  every slot, held in slots {
    every at, article in request.articles {
      if held is none and stands(request, at) and may_hold(request, slot, article) {
        not fits(request, slots, article)
      }
    }
  }
}

pub spec fn terms_of(request: Request, slot: Int) -> Terms? {
  if 0 <= slot < request.slots.size { request.terms.get(request.slots[slot]) } else { none }
}

// The article meets the terms that the caller gave the slot, if there are any.
pub spec fn meets_terms(request: Request, slot: Int, article: Article) -> Bool {
  if terms_of(request, slot) is some(terms) {
    lets_in(terms.regions, article.region)
      and lets_in(terms.topics, article.topic)
      and (if terms.greatest_age is some(greatest) { age_of(article) <= greatest })
  }
}

spec fn lets_in(tags: Tags, tag: Str) -> Bool {
  not tags.refuses.has(tag) and (if tags.takes.size > 0 { tags.takes.has(tag) })
}

pub spec fn is_flexible(request: Request, slot: Int) -> Bool {
  terms_of(request, slot) is some(terms) and terms.is_flexible
}

pub spec fn may_hold(request: Request, slot: Int, article: Article) -> Bool {
  is_flexible(request, slot) or meets_terms(request, slot, article)
}

// A slot holds only an article that meets its terms, unless it's pinned or the slot is flexible.
pub spec fn keeps_to_terms(request: Request, slots: [Placement?]) -> Bool {
  every slot, held in slots {
    if held is some(placed) and not placed.is_pinned {
      article_in(request, held) is some(article) and may_hold(request, slot, article)
    }
  }
}

pub spec fn is_unmet(request: Request, slots: [Placement?], slot: Int) -> Bool {
  0 <= slot < slots.size
    and article_in(request, slots[slot]) is some(article)
    and not meets_terms(request, slot, article)
}

// These are just the slots whose articles don't meet their terms, once each and in page order.
pub spec fn lists_the_unmet(request: Request, slots: [Placement?], unmet: [Size]) -> Bool {
  (every i in 1..unmet.size { unmet[i - 1] < unmet[i] })
    and (every slot in unmet { is_unmet(request, slots, slot) })
    and every slot in 0..slots.size {
      if is_unmet(request, slots, slot) { unmet.any(each => each == slot) }
    }
}

pub spec fn is_released(released: [Bool], slot: Int) -> Bool {
  0 <= slot < released.size and released[slot]
}

// No further slot would be released.
pub spec fn is_settled(request: Request, released: [Bool], slots: [Placement?]) -> Bool {
  every slot, held in slots {
    if held is none and terms_of(request, slot) is not none { is_released(released, slot) }
  }
}

pub spec fn accepts(request: Request, released: [Bool], slot: Int, article: Article) -> Bool {
  meets_terms(request, slot, article)
    or (is_released(released, slot) and is_flexible(request, slot))
}

pub spec fn is_reserved(
  request: Request,
  released: [Bool],
  slot: Int,
  facet: Facet,
  tag: Str,
) -> Bool {
  terms = terms_of(request, slot) else return false
  takes = if facet == :region { terms.regions.takes } else { terms.topics.takes }
  facet != :publisher and takes.size == 1 and takes.has(tag) and not is_released(released, slot)
}

// How many free slots are reserved for the tag.
pub spec fn free_reserved(
  request: Request,
  released: [Bool],
  slots: [Placement?],
  facet: Facet,
  tag: Str,
) -> Int {
  range_list(0, slots.size)
    .count(slot => is_free(slots, slot) and is_reserved(request, released, slot, facet, tag))
}

pub spec fn is_free(slots: [Placement?], slot: Int) -> Bool {
  0 <= slot < slots.size and slots[slot] is none
}

// The tag has places left under its limit, but no more of them than it has free reserved slots.
pub spec fn is_down_to_kept_places(
  request: Request,
  released: [Bool],
  slots: [Placement?],
  facet: Facet,
  tag: Str,
) -> Bool {
  limit = limit_for(request, facet, tag) else return false
  left = limit - share(request, slots, facet, tag)
  0 < left <= free_reserved(request, released, slots, facet, tag)
}

// The slot is free and accepts the article, and no kept place shuts the article out of it.
pub spec fn may_take(
  request: Request,
  released: [Bool],
  slots: [Placement?],
  slot: Int,
  article: Article,
) -> Bool {
  is_free(slots, slot)
    and accepts(request, released, slot, article)
    and (if is_down_to_kept_places(request, released, slots, :region, article.region) {
      is_reserved(request, released, slot, :region, article.region)
    })
    and (if is_down_to_kept_places(request, released, slots, :topic, article.topic) {
      is_reserved(request, released, slot, :topic, article.topic)
    })
}

pub spec fn is_first_to_take(
  request: Request,
  released: [Bool],
  slots: [Placement?],
  slot: Int,
  article: Article,
) -> Bool {
  may_take(request, released, slots, slot, article)
    and every above in 0..slot { not may_take(request, released, slots, above, article) }
}

// Each article that no editor pinned is in the most prominent slot that it could take at its turn.
pub spec fn gives_each_its_slot(request: Request, released: [Bool], slots: [Placement?]) -> Bool {
  every slot, held in slots {
    if held is some(placed) and not placed.is_pinned {
      placed.article < request.articles.size
        and is_first_to_take(
          request,
          released,
          ahead_of(request, slots, placed.article),
          slot,
          request.articles[placed.article],
        )
    }
  }
}

// The slot is free, and reserved for the article's region or topic, which is down to kept places.
pub spec fn is_kept_from(
  request: Request,
  released: [Bool],
  slots: [Placement?],
  slot: Int,
  article: Article,
) -> Bool {
  for_region = is_down_to_kept_places(request, released, slots, :region, article.region)
    and is_reserved(request, released, slot, :region, article.region)
  for_topic = is_down_to_kept_places(request, released, slots, :topic, article.topic)
    and is_reserved(request, released, slot, :topic, article.topic)
  is_free(slots, slot) and (for_region or for_topic)
}

// The article can take no slot on this page, and the reason is the one that says why.
pub spec fn says_why_no_slot(
  request: Request,
  released: [Bool],
  slots: [Placement?],
  article: Article,
  reason: Reason,
) -> Bool {
  is_accepted = any slot in 0..slots.size {
    is_free(slots, slot) and accepts(request, released, slot, article)
  }

  if reason is :page_full { return is_full(slots) }
  if reason is :no_slot { return not is_full(slots) and not is_accepted }
  :place_kept(kept) = reason else return false
  is_accepted
    and (every slot in 0..slots.size { not may_take(request, released, slots, slot, article) })
    and (every i in 1..kept.size { kept[i - 1] < kept[i] })
    and (every slot in kept { is_kept_from(request, released, slots, slot, article) })
    and every slot in 0..slots.size {
      if is_kept_from(request, released, slots, slot, article) { kept.any(each => each == slot) }
    }
}

// If the article can take no slot on this page, its last reason says why. No other reason is of
// those kinds.
pub spec fn ends_with_any_lack_of_slot(
  request: Request,
  released: [Bool],
  slots: [Placement?],
  article: Article,
  reasons: [Reason],
) -> Bool {
  last = reasons.last() else return false
  has_a_slot = any slot in 0..slots.size { may_take(request, released, slots, slot, article) }
  (if has_a_slot {
    not is_lack_of_slot(last)
  } else {
    says_why_no_slot(request, released, slots, article, last)
  }) and every at in 0..reasons.size - 1 { not is_lack_of_slot(reasons[at]) }
}

pub spec fn is_lack_of_slot(reason: Reason) -> Bool {
  reason is :page_full or says_free_slots_were_closed(reason)
}

// That holds for each omission, of the page as it was at the article's turn.
pub spec fn explains_lack_of_slots(
  request: Request,
  released: [Bool],
  slots: [Placement?],
  omissions: [Omission],
) -> Bool {
  every omission in omissions {
    omission.article < request.articles.size
      and ends_with_any_lack_of_slot(
        request,
        released,
        ahead_of(request, slots, omission.article),
        request.articles[omission.article],
        omission.reasons,
      )
  }
}

// No strength is NaN, so any two articles that stand have their turns in a definite order.
pub spec fn strengths_are_numbers(request: Request) -> Bool {
  every at, article in request.articles {
    if stands(request, at) { not strength_of(article, request.half_life).is_nan() }
  }
}

// The article's score, halved for each half-life of its age. A negative age counts as zero.
pub spec fn strength_of(article: Article, half_life: HalfLife) -> F64 {
  (fraction, exponent) = split_strength_of(article, half_life)
  fraction.ldexp(exponent)
}

// The same as fraction × 2^exponent, before it's rounded to a float that may be too small for it.
pub spec fn split_strength_of(article: Article, half_life: HalfLife) -> (F64, Int) {
  rest = F64((age_of(article) % half_life).micros()) / F64(half_life.micros())
  (score, scale) = article.score.frexp()
  (fraction, carry) = (score * (-rest).exp2()).frexp()
  (fraction, scale + carry - age_of(article) / half_life)
}

spec fn age_of(article: Article) -> Duration {
  if article.age < 0s { 0s } else { article.age }
}

pub spec fn is_strength_of(request: Request, at: Int, strength: F64) -> Bool {
  0 <= at < request.articles.size
    and identical(strength, strength_of(request.articles[at], request.half_life))
}

pub spec fn places_at_true_strength(request: Request, slots: [Placement?]) -> Bool {
  every held in slots {
    if held is some(placed) { is_strength_of(request, placed.article, placed.strength) }
  }
}

pub spec fn omits_at_true_strength(request: Request, omissions: [Omission]) -> Bool {
  every omission in omissions { is_strength_of(request, omission.article, omission.strength) }
}

// The article at the first position is stronger, or as strong and newer, or the same in both and
// has the lower id.
pub spec fn goes_before(request: Request, first: Int, second: Int) -> Bool {
  a = request.articles.get(first) else return false
  b = request.articles.get(second) else return false
  strength_a = strength_of(a, request.half_life)
  strength_b = strength_of(b, request.half_life)
  if strength_a != strength_b { return strength_a > strength_b }

  // One may be stronger though both have faded to the same float.
  (fraction_a, exponent_a) = split_strength_of(a, request.half_life)
  (fraction_b, exponent_b) = split_strength_of(b, request.half_life)
  if (a.score == 0.0) != (b.score == 0.0) { return b.score == 0.0 }
  if exponent_a != exponent_b { return exponent_a > exponent_b }
  (bits_a, bits_b) = (fraction_a.abs().bits(), fraction_b.abs().bits())
  if bits_a != bits_b { return bits_a > bits_b }

  if age_of(a) != age_of(b) { return age_of(a) < age_of(b) }
  a.id < b.id
}

// An article that no editor pinned is never below an empty slot, or below another such article
// that it goes before.
pub spec fn fills_slots_in_order(request: Request, slots: [Placement?]) -> Bool {
  every j in 0..slots.size {
    every i in 0..j {
      if slots[j] is some(lower) and not lower.is_pinned {
        slots[i] is some(upper)
          and (upper.is_pinned or not goes_before(request, lower.article, upper.article))
      }
    }
  }
}

pub spec fn lists_omissions_in_order(request: Request, omissions: [Omission]) -> Bool {
  every j in 0..omissions.size {
    every i in 0..j {
      not goes_before(request, omissions[j].article, omissions[i].article)
    }
  }
}

// Each slot that's blamed for an omission holds a pin, or an article that's at least as strong and
// doesn't lose the tie.
pub spec fn never_favors_the_weaker(
  request: Request,
  slots: [Placement?],
  omissions: [Omission],
) -> Bool {
  every omission in omissions {
    every reason in omission.reasons {
      every slot, held in slots {
        if blames(reason, slot) {
          held is some(placed) and outranks(request, placed, omission.article, omission.strength)
        }
      }
    }
  }
}

pub spec fn outranks(request: Request, placed: Placement, article: Int, strength: F64) -> Bool {
  placed.is_pinned
    or not (placed.strength < strength or goes_before(request, article, placed.article))
}

spec fn blames(reason: Reason, slot: Int) -> Bool {
  match reason {
    :same_event(other) | :slot_taken(other) | :pinned_elsewhere(other) => other == slot
    :limit_reached(_, held) => held.any(other => other == slot)
    :page_full => true
    :no_slot | :place_kept(_) => false
    :retracted(_) | :corrected(_) | :excluded | :unknown_article | :set_aside | :unknown_slot =>
      false
  }
}

// Nothing is wrong with the article by itself.
pub spec fn is_sound(article: Article) -> Bool {
  article.id != ""
    and article.event != ""
    and article.publisher != ""
    and article.score.is_finite()
    and article.score >= 0.0
    and article.age >= -24h
}

// The article at this position is the first sound one with its id, so it isn't set aside.
pub spec fn stands(request: Request, at: Int) -> Bool {
  0 <= at < request.articles.size and is_sound(request.articles[at]) and every earlier in 0..at {
    request.articles[earlier].id != request.articles[at].id
      or not is_sound(request.articles[earlier])
  }
}

// The article that stands under the id.
pub spec fn standing_under(request: Request, id: Str) -> Article? {
  request.articles.first_where(each => each.id == id and is_sound(each))
}

pub spec fn has_fault(request: Request, at: Int, fault: Fault) -> Bool {
  article = request.articles.get(at) else return false
  match fault {
    :no_id => article.id == ""
    :no_event => article.event == ""
    :no_publisher => article.publisher == ""
    :bad_score => not (article.score.is_finite() and article.score >= 0.0)
    :postdated => article.age < -24h
    :repeated_id => any earlier in 0..at {
      request.articles[earlier].id == article.id and stands(request, earlier)
    }
  }
}

// These are the positions of the articles that stand, each once and in order.
pub spec fn are_all_that_stand(request: Request, positions: [Size]) -> Bool {
  (every at in positions { stands(request, at) })
    and (every at in 0..request.articles.size {
      if stands(request, at) { positions.any(each => each == at) }
    })
    and every j in 0..positions.size {
      every i in 0..j { positions[i] < positions[j] }
    }
}

pub spec fn times_set_aside(set_aside: [SetAside], article: Int) -> Int {
  set_aside.count(entry => entry.article == article)
}

// Each article that doesn't stand is listed once, in the order of the input, and no other is.
pub spec fn sets_aside_the_faulty(request: Request, set_aside: [SetAside]) -> Bool {
  (every i in 1..set_aside.size { set_aside[i - 1].article < set_aside[i].article })
    and every at in 0..request.articles.size {
      times_set_aside(set_aside, at) == Int(not stands(request, at))
    }
}

// Each article that's set aside has a fault, and is listed with just the faults that it has, each
// once and in order.
pub spec fn has_true_faults(request: Request, set_aside: [SetAside]) -> Bool {
  every entry in set_aside {
    not entry.faults.is_empty()
      and (every i in 1..entry.faults.size { Int(entry.faults[i - 1]) < Int(entry.faults[i]) })
      and every fault: Fault {
        entry.faults.has(fault) == has_fault(request, entry.article, fault)
      }
  }
}

// The requests that select has to accept.
pub spec fn is_valid(request: Request) -> Bool {
  (every name, _ in request.terms { request.slots.has(name) })
    and every j in 0..request.slots.size {
      every i in 0..j { request.slots[i] != request.slots[j] }
    }
}

// The slot that the problem names really has that fault.
pub spec fn has_problem(request: Request, problem: Problem) -> Bool {
  match problem {
    :repeated_slot(at) => at < request.slots.size
      and any i in 0..at { request.slots[i] == request.slots[at] }
    :terms_for_unknown_slot(name) => request.terms.has(name) and not request.slots.has(name)
  }
}

// The page as it would be with only what editors put there.
pub spec fn pinned_part(slots: [Placement?]) -> [Placement?] {
  slots.map(held => if held is some(placed) and placed.is_pinned { held } else { none })
}

// The article at this position may take a pin from the id. It stands and corrects the id, which
// isn't empty, retracted or excluded, and is about the event of any article standing under the id.
pub spec fn may_succeed(request: Request, id: Str, at: Int) -> Bool {
  id != ""
    and not request.exclusions.has(id)
    and not request.articles.any(notice => notice.retracts.has(id))
    and stands(request, at)
    and request.articles[at].corrects.has(id)
    and (if standing_under(request, id) is some(original) {
      original.event == request.articles[at].event
    })
}

// Of the articles that may succeed the id, it has the latest date, and then the id that sorts
// first.
pub spec fn is_successor(request: Request, id: Str, at: Int) -> Bool {
  may_succeed(request, id, at) and every other, rival in request.articles {
    if other != at and may_succeed(request, id, other) {
      request.articles[at].age < rival.age
        or (request.articles[at].age == rival.age and request.articles[at].id < rival.id)
    }
  }
}

pub spec fn successor_of(request: Request, id: Str) -> Int? {
  range_list(0, request.articles.size).find_where(at => is_successor(request, id, at))
}

// Any number of steps, without even an Int's limit.
pub spec data Steps { count: Int }

// Where a pin of the id is after one step or more, or none if it stopped before the last of them.
pub spec fn after_steps(request: Request, id: Str, count: Int) -> Int? {
  claim if result is some(at) {
    stands(request, at) and successor_of(request, id) is not none
  }

  if count <= 1 { return successor_of(request, id) }
  previous = try request.articles.get(try after_steps(request, id, count - 1))
  successor_of(request, previous.id)
}

// A pin of the id gets to the article at this position, and no correction takes it further.
pub spec fn stops_at(request: Request, id: Str, at: Int) -> Bool {
  request.articles.get(at) is some(article)
    and successor_of(request, article.id) is none
    and any steps: Steps { after_steps(request, id, steps.count) == at }
}

// This is none for a pin that doesn't move, or whose steps lead round in a ring.
pub spec fn stop_of(request: Request, id: Str) -> Int? {
  opaque

  claim if result is some(at) { 0 <= at < request.articles.size }

  range_list(0, request.articles.size).find_where(at => stops_at(request, id, at))
}

// These are where the request's pins stop, in their order.
pub spec fn are_stops(request: Request, stops: [Size?]) -> Bool {
  stops.size == request.pins.size
    and every at, pin in request.pins { stops[at] == stop_of(request, pin.article) }
}

// The id of the article that the pin asks for: the one where it stops, or else the one it names.
pub spec fn wanted_by(request: Request, pin: Pin) -> Str {
  if stop_of(request, pin.article) is some(at) { request.articles[at].id } else { pin.article }
}

// Each pin is in place, listed as passed or reported as a conflict, and just one of these. It's a
// conflict just if its slot lacks the article that it asks for, and each filled slot is some pin's.
pub spec fn accounts_for_every_pin(
  request: Request,
  pinned: [Placement?],
  passed: [PassedPin],
  conflicts: [Conflict],
) -> Bool {
  has_only_pins(request, pinned) and every at, pin in request.pins {
    times_refused(conflicts, at) == Int(not shows_wanted_article(request, pinned, pin))
      and Int(shows_named_article(request, pinned, pin))
          + times_passed(passed, at)
          + times_refused(conflicts, at)
        == 1
  }
}

pub spec fn times_passed(passed: [PassedPin], pin: Int) -> Int {
  passed.count(entry => entry.pin == pin)
}

pub spec fn times_refused(conflicts: [Conflict], pin: Int) -> Int {
  conflicts.count(conflict => conflict.pin == pin)
}

// The pin's slot has the very article that it names.
pub spec fn shows_named_article(request: Request, pinned: [Placement?], pin: Pin) -> Bool {
  any slot, name in request.slots {
    name == pin.slot
      and slot < pinned.size
      and article_in(request, pinned[slot]) is some(article)
      and article.id == pin.article
  }
}

// The passed pins are in order, and each names the correction where it stops, which is in its slot.
pub spec fn passes_pins_to_their_stops(
  request: Request,
  pinned: [Placement?],
  passed: [PassedPin],
) -> Bool {
  (every i in 1..passed.size { passed[i - 1].pin < passed[i].pin }) and every entry in passed {
    entry.pin < request.pins.size
      and stops_at(request, request.pins[entry.pin].article, entry.correction)
      and any slot, name in request.slots {
        name == request.pins[entry.pin].slot
          and slot < pinned.size
          and pinned[slot] is some(placed)
          and placed.article == entry.correction
      }
  }
}

// No pin passes to an article about another event than the one that its editor chose.
pub spec fn keeps_pins_to_their_events(request: Request, passed: [PassedPin]) -> Bool {
  every entry in passed {
    request.pins.get(entry.pin) is some(pin)
      and request.articles.get(entry.correction) is some(correction)
      and (if standing_under(request, pin.article) is some(chosen) {
        correction.event == chosen.event
      })
  }
}

// A pin that names no article is a conflict, whatever the feed says, and names no correction.
pub spec fn refuses_blank_pins(request: Request, conflicts: [Conflict]) -> Bool {
  every at, pin in request.pins {
    if pin.article == "" {
      conflicts.any(conflict => conflict.pin == at and conflict.stop is none)
    }
  }
}

// Nothing is shown as an editor's choice unless an editor pinned it, or an earlier version of it,
// to that slot, and the id that was pinned isn't empty, retracted or excluded.
pub spec fn forges_no_pin(request: Request, pinned: [Placement?]) -> Bool {
  every slot, name in request.slots {
    if slot < pinned.size and article_in(request, pinned[slot]) is some(article) {
      any pin in request.pins {
        pin.slot == name
          and (article.id == pin.article or descends_from(request, article, pin.article))
          and pin.article != ""
          and not request.exclusions.has(pin.article)
          and not request.articles.any(notice => notice.retracts.has(pin.article))
      }
    }
  }
}

// The article corrects the id, or corrects an article that does, and so on.
pub spec fn descends_from(request: Request, article: Article, id: Str) -> Bool {
  any steps: Steps { descends_within(request, article, id, steps.count) }
}

pub spec fn descends_within(request: Request, article: Article, id: Str, count: Int) -> Bool {
  article.corrects.has(id)
    or (count > 1 and any earlier in request.articles {
      article.corrects.has(earlier.id) and descends_within(request, earlier, id, count - 1)
    })
}

pub spec fn has_only_pins(request: Request, pinned: [Placement?]) -> Bool {
  every slot, held in pinned {
    if held is some(placed) {
      placed.is_pinned
        and any pin in request.pins { slot_satisfies_pin(request, pinned, pin, slot) }
    }
  }
}

// The pin is in place, or has passed.
pub spec fn shows_wanted_article(request: Request, pinned: [Placement?], pin: Pin) -> Bool {
  any slot in 0..pinned.size { slot_satisfies_pin(request, pinned, pin, slot) }
}

pub spec fn slot_satisfies_pin(
  request: Request,
  pinned: [Placement?],
  pin: Pin,
  slot: Int,
) -> Bool {
  0 <= slot < min(pinned.size, request.slots.size)
    and request.slots[slot] == pin.slot
    and article_in(request, pinned[slot]) is some(article)
    and article.id == wanted_by(request, pin)
}

// A pin is only refused if it's invalid, or conflicts with earlier pins that are followed.
pub spec fn yields_only_to_earlier_pins(request: Request, pinned: [Placement?]) -> Bool {
  every at, pin in request.pins {
    shows_wanted_article(request, pinned, pin)
      or not could_be_added(request, pinned_before(request, pinned, at), pin)
  }
}

// The page with only what the pins before this position put there.
pub spec fn pinned_before(request: Request, pinned: [Placement?], at: Int) -> [Placement?] {
  range_list(0, pinned.size)
    .map(slot => if is_pinned_before(request, pinned, slot, at) { pinned[slot] } else { none })
}

pub spec fn is_pinned_before(request: Request, pinned: [Placement?], slot: Int, at: Int) -> Bool {
  any earlier, pin in request.pins {
    earlier < at and slot_satisfies_pin(request, pinned, pin, slot)
  }
}

// The pin's slot is free, and the article that it asks for would break no rule.
pub spec fn could_be_added(request: Request, slots: [Placement?], pin: Pin) -> Bool {
  standing_under(request, wanted_by(request, pin)) is some(article)
    and request.slots.find_where(name => name == pin.slot) is some(slot)
    and slot < slots.size
    and slots[slot] is none
    and fits(request, slots, article)
}

pub spec fn explains_conflicts(
  request: Request,
  pinned: [Placement?],
  conflicts: [Conflict],
) -> Bool {
  every conflict in conflicts {
    conflict.pin < request.pins.size
      and not conflict.reasons.is_empty()
      and every reason in conflict.reasons {
        is_true_of_pin(request, pinned, request.pins[conflict.pin], reason)
      }
  }
}

// The reason is one that makes the pin invalid, or sets it against pins that are in place.
pub spec fn is_true_of_pin(
  request: Request,
  pinned: [Placement?],
  pin: Pin,
  reason: Reason,
) -> Bool {
  match reason {
    :unknown_article => not request.articles.any(article => article.id == pin.article)
    :set_aside => request.articles.any(article => article.id == pin.article)
      and every at, article in request.articles {
        if article.id == pin.article { not stands(request, at) }
      }
    :unknown_slot => not request.slots.has(pin.slot)
    :slot_taken(slot) => slot < min(pinned.size, request.slots.size)
      and request.slots[slot] == pin.slot
      and article_in(request, pinned[slot]) is some(article)
      and article.id != pin.article
    :pinned_elsewhere(slot) => slot < min(pinned.size, request.slots.size)
      and request.slots[slot] != pin.slot
      and article_in(request, pinned[slot]) is some(article)
      and article.id == pin.article
    :page_full | :no_slot | :place_kept(_) => false
    :retracted(_) | :corrected(_) | :excluded | :same_event(_) | :limit_reached(_, _) =>
      standing_under(request, pin.article) is some(article)
        and is_true_of_article(request, pinned, article, reason)
  }
}

// The conflicts are in the order of their pins, and each lists all that its pin conflicts with.
pub spec fn reports_conflicts_in_full(
  request: Request,
  pinned: [Placement?],
  conflicts: [Conflict],
) -> Bool {
  (every i in 1..conflicts.size { conflicts[i - 1].pin < conflicts[i].pin })
    and every conflict in conflicts {
      conflict.pin < request.pins.size
        and lists_every_objection(request, pinned, request.pins[conflict.pin], conflict.reasons)
    }
}

// A conflict names a correction just if its pin stopped at one, and gives all the reasons, and only
// those, that a pin of that correction to the same slot would get.
pub spec fn explains_stops(request: Request, pinned: [Placement?], conflicts: [Conflict]) -> Bool {
  every conflict in conflicts {
    request.pins.get(conflict.pin) is some(pin)
      and explains_stop(request, pinned, pin, conflict.stop)
  }
}

pub spec fn explains_stop(request: Request, pinned: [Placement?], pin: Pin, named: Stop?) -> Bool {
  stop = named else return stop_of(request, pin.article) is none
  if stop_of(request, pin.article) != stop.correction { return false }

  moved = Pin { article: request.articles[stop.correction].id, slot: pin.slot }
  not stop.reasons.is_empty()
    and lists_every_objection(request, pinned, moved, stop.reasons)
    and every reason in stop.reasons { is_true_of_pin(request, pinned, moved, reason) }
}

pub spec fn lists_every_objection(
  request: Request,
  pinned: [Placement?],
  pin: Pin,
  reasons: [Reason],
) -> Bool {
  article = standing_under(request, pin.article)
    else return reasons.size == 1 and (reasons.has(:unknown_article) or reasons.has(:set_aside))

  slot = request.slots.find_where(name => name == pin.slot)
    else return reasons.size == 1 and reasons.has(:unknown_slot)

  is_taken = slot < pinned.size and pinned[slot] is not none
  if is_taken and not reasons.any(reason => reason is :slot_taken(_)) { return false }

  // An article that's already on the page isn't set against itself.
  if pinned.any(held => article_in(request, held) is some(shown) and shown.id == pin.article) {
    return reasons.any(reason => reason is :pinned_elsewhere(_))
  }

  lists_every_obstacle(request, pinned, article, reasons)
}
