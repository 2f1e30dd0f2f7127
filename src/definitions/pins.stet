// What a pin asks for, whether it got that, and when a conflict's reasons are right.

part of promises

// The id of the article that the pin asks for: the one where it stops, or else the one it names.
pub spec fn wanted_by(request: Request, pin: Pin) -> Str {
  if stop_of(request, pin.article) is some(at) { request.articles[at].id } else { pin.article }
}

// The pin's slot has the very article that it names, so the pin is in place.
pub spec fn shows_named_article(request: Request, pinned: [Placement?], pin: Pin) -> Bool {
  any slot, name in request.slots {
    name == pin.slot
      and slot < pinned.size
      and article_in(request, pinned[slot]) is some(article)
      and article.id == pin.article
  }
}

// The pin's slot has the article that it asks for, so the pin is in place or has passed.
pub spec fn shows_wanted_article(request: Request, pinned: [Placement?], pin: Pin) -> Bool {
  any slot in 0..pinned.size { slot_satisfies_pin(request, pinned, pin, slot) }
}

// This is the pin's slot, and it has the article that the pin asks for.
pub spec fn slot_satisfies_pin(
  request: Request,
  pinned: [Placement?],
  pin: Pin,
  slot: Int,
) -> Bool {
  0 <= slot < min(pinned.size, request.slots.size)
    and request.slots[slot] == pin.slot
    and article_in(request, pinned[slot]) is some(article)
    and article.id == wanted_by(request, pin)
}

// The pin's slot is free, and the article that it asks for would break no rule.
pub spec fn could_be_added(request: Request, slots: [Placement?], pin: Pin) -> Bool {
  standing_under(request, wanted_by(request, pin)) is some(article)
    and request.slots.find_where(name => name == pin.slot) is some(slot)
    and slot < slots.size
    and slots[slot] is none
    and fits(request, slots, article)
}

// The page as it would be with only what editors put there.
pub spec fn pinned_part(slots: [Placement?]) -> [Placement?] {
  slots.map(held => if held is some(placed) and placed.is_pinned { held } else { none })
}

pub spec fn has_only_pins(request: Request, pinned: [Placement?]) -> Bool {
  every slot, held in pinned {
    if held is some(placed) {
      placed.is_pinned
        and any pin in request.pins { slot_satisfies_pin(request, pinned, pin, slot) }
    }
  }
}

// The page with only what the pins before this position put there.
pub spec fn pinned_before(request: Request, pinned: [Placement?], at: Int) -> [Placement?] {
  range_list(0, pinned.size)
    .map(slot => if is_pinned_before(request, pinned, slot, at) { pinned[slot] } else { none })
}

pub spec fn is_pinned_before(request: Request, pinned: [Placement?], slot: Int, at: Int) -> Bool {
  any earlier, pin in request.pins {
    earlier < at and slot_satisfies_pin(request, pinned, pin, slot)
  }
}

// The reason is one that makes the pin invalid, or sets it against pins that are in place.
pub spec fn is_true_of_pin(
  request: Request,
  pinned: [Placement?],
  pin: Pin,
  reason: Reason,
) -> Bool {
  match reason {
    :unknown_article => not request.articles.any(article => article.id == pin.article)
    :set_aside => request.articles.any(article => article.id == pin.article)
      and every at, article in request.articles {
        if article.id == pin.article { not stands(request, at) }
      }
    :unknown_slot => not request.slots.has(pin.slot)
    :slot_taken(slot) => slot < min(pinned.size, request.slots.size)
      and request.slots[slot] == pin.slot
      and article_in(request, pinned[slot]) is some(article)
      and article.id != pin.article
    :pinned_elsewhere(slot) => slot < min(pinned.size, request.slots.size)
      and request.slots[slot] != pin.slot
      and article_in(request, pinned[slot]) is some(article)
      and article.id == pin.article
    :page_full | :no_slot | :place_kept(_) => false
    :retracted(_) | :corrected(_) | :excluded | :same_event(_) | :limit_reached(_, _) =>
      standing_under(request, pin.article) is some(article)
        and is_true_of_article(request, pinned, article, reason)
  }
}

// All that keeps the article that the pin names out of its slot is among the reasons.
pub spec fn lists_every_objection(
  request: Request,
  pinned: [Placement?],
  pin: Pin,
  reasons: [Reason],
) -> Bool {
  article = standing_under(request, pin.article)
    else return reasons.size == 1 and (reasons.has(:unknown_article) or reasons.has(:set_aside))

  slot = request.slots.find_where(name => name == pin.slot)
    else return reasons.size == 1 and reasons.has(:unknown_slot)

  is_taken = slot < pinned.size and pinned[slot] is not none
  if is_taken and not reasons.any(reason => reason is :slot_taken(_)) { return false }

  // An article that's already on the page isn't set against itself.
  if pinned.any(held => article_in(request, held) is some(shown) and shown.id == pin.article) {
    return reasons.any(reason => reason is :pinned_elsewhere(_))
  }

  lists_every_obstacle(request, pinned, article, reasons)
}

pub spec fn explains_stop(
  request: Request,
  pinned: [Placement?],
  pin: Pin,
  reported: RefusedCorrection?,
) -> Bool {
  correction = reported else return stop_of(request, pin.article) is none
  if stop_of(request, pin.article) != correction.article { return false }

  moved = Pin { article: request.articles[correction.article].id, slot: pin.slot }
  not correction.reasons.is_empty()
    and lists_every_objection(request, pinned, moved, correction.reasons)
    and every reason in correction.reasons { is_true_of_pin(request, pinned, moved, reason) }
}

pub spec fn times_passed(passed: [PassedPin], pin: Int) -> Int {
  passed.count(entry => entry.pin == pin)
}

pub spec fn times_refused(conflicts: [Conflict], pin: Int) -> Int {
  conflicts.count(conflict => conflict.pin == pin)
}
