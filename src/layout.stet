// Finds an article its slot, by what each slot is for.

import ./page { Placement, Reason }
import ./request { Article, Request, Tags, Terms }

// The terms of each of the request's slots, by its position, and whether it has been released.
pub type Layout { terms: List<Terms?>, released: List<Bool> }

// The slot that an article would get, or why it would get none.
pub type Offer = slot(Size) | refused(Reason)

pub fn Layout.new(request: Request) -> Layout {
  Layout {
    terms: request.slots.map(name => request.terms.get(name)),
    released: List.filled(request.slots.size, false),
  }
}

// Releases each slot that has terms and was left empty. Returns false if all of them already were.
pub fn Layout.release_empty(edit self, slots: [Placement?]) -> Bool {
  var has_changed = false
  for slot, held in slots {
    if held is none and @terms[slot] is not none and not @released[slot] {
      @released[slot] = true
      has_changed = true
    }
  }

  has_changed
}

// Offers the most prominent free slot that accepts the article.
pub fn Layout.offer(self, slots: [Placement?], article: Article) -> Offer {
  if not slots.any(held => held is none) { return :refused(:page_full) }

  for slot, held in slots {
    if held is none and @accepts(slot, article) { return :slot(slot) }
  }

  :refused(:no_slot)
}

// Returns the slots whose articles don't meet their terms.
pub fn Layout.find_unmet(self, request: Request, slots: [Placement?]) -> List<Size> {
  var unmet = List<Size>()
  for slot, held in slots {
    placed = held else continue
    terms = @terms[slot] else continue
    if not meets(request.articles[placed.article], terms) { unmet.push(slot) }
  }

  unmet
}

fn Layout.accepts(self, slot: Size, article: Article) -> Bool {
  terms = @terms[slot] else return true
  (terms.is_flexible and @released[slot]) or meets(article, terms)
}

fn meets(article: Article, terms: Terms) -> Bool {
  if terms.greatest_age is some(greatest) and article.age > greatest { return false }
  allows(terms.regions, article.region) and allows(terms.topics, article.topic)
}

fn allows(tags: Tags, tag: Str) -> Bool {
  (tags.takes.is_empty() or tags.takes.has(tag)) and not tags.refuses.has(tag)
}
