// Finds an article its slot, by what each slot is for.

import ./obstacles { slots_with_tag }
import ./page { Placement, Reason }
import ./promises
import ./request { Article, Facet, Request, Tags, Terms }

// The terms of each of the request's slots, by its position, and whether it has been released.
pub type Layout { pub readonly terms: List<Terms?>, pub readonly released: List<Bool> }

pub spec fn Layout.is_for(self, request: Request) -> Bool {
  @terms.size == request.slots.size
    and @released.size == request.slots.size
    and every slot in 0..@terms.size { identical(@terms[slot], promises.terms_of(request, slot)) }
}

// The slot that an article would get, or why it would get none.
pub type Offer = slot(Size) | refused(Reason)

pub fn Layout.new(request: Request) -> Layout {
  claim result.is_for(request)

  Layout {
    terms: request.slots.map(name => request.terms.get(name)),
    released: List.filled(request.slots.size, false),
  }
}

pub spec fn Layout.unreleased(self) -> Int { @released.count(is_released => not is_released) }

// Releases each slot that has terms and was left empty. Returns false if all of them already were.
pub fn Layout.release_empty(edit self, slots: [Placement?]) -> Bool {
  proved require @terms.size == slots.size, @released.size == slots.size
  claim identical(@terms, old @terms) and @released.size == slots.size
  claim @unreleased() <= (old self).unreleased() - Int(result)
  claim result or identical(@released, old @released)
  claim every slot, held in slots {
    @released[slot] == ((old @released)[slot] or (held is none and @terms[slot] is not none))
  }

  var has_changed = false
  for slot, held in slots {
    if held is none and @terms[slot] is not none and not @released[slot] {
      @released[slot] = true
      has_changed = true
    }
  }

  has_changed
}

// Offers the most prominent free slot that accepts the article, and that no kept place shuts it out
// of.
pub fn Layout.offer(self, request: Request, slots: [Placement?], article: Article) -> Offer {
  proved require @is_for(request), promises.is_page_for(request, slots)
  claim match result {
    :slot(slot) => promises.is_first_to_take(request, @released, slots, slot, article)
    :refused(reason) => promises.says_why_no_slot(request, @released, slots, article, reason)
  }

  if not slots.any(held => held is none) { return :refused(:page_full) }
  if not @has_free_slot_for(slots, article) { return :refused(:no_slot) }

  keeps_region = @is_down_to_kept_places(request, slots, :region, article.region)
  keeps_topic = @is_down_to_kept_places(request, slots, :topic, article.topic)
  var kept = List<Size>()
  for slot, held in slots {
    invariant every above in 0..slot {
      not promises.may_take(request, @released, slots, above, article)
    }

    invariant every each in kept {
      each < slot and promises.is_kept_from(request, @released, slots, each, article)
    }

    invariant every above in 0..slot {
      if promises.is_kept_from(request, @released, slots, above, article) {
        kept.any(each => each == above)
      }
    }

    if held is not none { continue }
    is_for_region = keeps_region and @is_reserved(slot, :region, article.region)
    is_for_topic = keeps_topic and @is_reserved(slot, :topic, article.topic)

    // The slot has to be reserved for whichever of the two is down to kept places.
    if is_for_region == keeps_region and is_for_topic == keeps_topic and @accepts(slot, article) {
      return :slot(slot)
    }

    if is_for_region or is_for_topic { kept.push(slot) }
  }

  :refused(:place_kept(kept))
}

// Returns the slots whose articles don't meet their terms.
pub fn Layout.find_unmet(self, request: Request, slots: [Placement?]) -> List<Size> {
  proved require @is_for(request), promises.is_page_for(request, slots)
  claim promises.lists_the_unmet(request, slots, result)

  var unmet = List<Size>()
  for slot, held in slots {
    placed = held else continue
    terms = @terms[slot] else continue
    if not meets(request.articles[placed.article], terms) { unmet.push(slot) }
  }

  unmet
}

fn Layout.has_free_slot_for(self, slots: [Placement?], article: Article) -> Bool {
  for slot, held in slots {
    if held is none and @accepts(slot, article) { return true }
  }

  false
}

// The tag has places left under its limit, but no more of them than it has free reserved slots.
fn Layout.is_down_to_kept_places(
  self,
  request: Request,
  slots: [Placement?],
  facet: Facet,
  tag: Str,
) -> Bool {
  proved require @is_for(request), promises.is_page_for(request, slots)
  claim result == promises.is_down_to_kept_places(request, @released, slots, facet, tag)

  if request.terms.is_empty() { return false }  // This only saves time.

  allowed = request.allowance(facet, tag) else return false
  var reserved = 0
  for slot, held in slots {
    if held is none and @is_reserved(slot, facet, tag) { reserved += 1 }
  }

  reserved > 0 and 0 < allowed - slots_with_tag(request, slots, facet, tag).size <= reserved
}

fn Layout.is_reserved(self, slot: Size, facet: Facet, tag: Str) -> Bool {
  terms = @terms[slot] else return false
  not @released[slot] and match facet {
    :publisher => false
    :region => takes_only(terms.regions, tag)
    :topic => takes_only(terms.topics, tag)
  }
}

fn takes_only(tags: Tags, tag: Str) -> Bool { tags.takes.size == 1 and tags.takes.has(tag) }

fn Layout.accepts(self, slot: Size, article: Article) -> Bool {
  terms = @terms[slot] else return true
  (terms.is_flexible and @released[slot]) or meets(article, terms)
}

fn meets(article: Article, terms: Terms) -> Bool {
  if terms.greatest_age is some(greatest) and article.age > greatest { return false }
  allows(terms.regions, article.region) and allows(terms.topics, article.topic)
}

fn allows(tags: Tags, tag: Str) -> Bool {
  (tags.takes.is_empty() or tags.takes.has(tag)) and not tags.refuses.has(tag)
}
