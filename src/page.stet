// What the caller gets back. It refers to articles, slots and pins by their positions in the
// request.

import ./request { Facet }

pub data Page {
  // What's in each of the request's slots.
  slots: List<Placement?>,

  // Every slot whose article doesn't meet the terms that the request gave it, in page order.
  unmet: List<Size>,

  // Whether each slot had been released when the page was last made. The reasons depend on it.
  released: List<Bool>,

  // Every article that isn't on the page or set aside, strongest first.
  omissions: List<Omission>,

  // Every pin that passed to a correction, in the request's order.
  passed: List<PassedPin>,

  // Every pin that's neither in place nor passed, in the request's order.
  conflicts: List<Conflict>,

  // Every article that has a fault, in the request's order.
  set_aside: List<SetAside>,
}

pub data Placement { article: Size, strength: F64, is_pinned: Bool }

// The reasons are all that stood in the article's way when its turn came.
pub data Omission { article: Size, strength: F64, reasons: List<Reason> }

// The correction is in the pin's slot, in place of the article that the pin names.
pub data PassedPin { pin: Size, correction: Size }

// The reasons are about the id that the pin names. A pin that didn't move, or met a ring, has no
// correction.
pub data Conflict { pin: Size, reasons: List<Reason>, correction: RefusedCorrection? }

// The correction where a pin stopped, and the reasons that a pin of it would get in that pin's
// place.
pub data RefusedCorrection { article: Size, reasons: List<Reason> }

// An article that the page was made without, and every fault that it has, in the order below.
pub data SetAside { article: Size, faults: List<Fault> }

pub type Fault =
  | no_id
  | no_event
  | no_publisher
  // Its score is negative, infinite or not a number.
  | bad_score
  // It's dated more than 24 hours ahead.
  | postdated
  // An earlier article, which wasn't set aside, has its id.
  | repeated_id

pub type Reason =
  // The article at this position retracts it.
  | retracted(Size)
  // The article at this position corrects it.
  | corrected(Size)
  | excluded
  // The article in this slot represents the event.
  | same_event(Size)
  // The article's publisher, region or topic has all that it's allowed, which is these slots.
  | limit_reached(Facet, List<Size>)
  | page_full
  // Slots were free, and none of them accepted it.
  | no_slot
  // Some did, but its region or topic was down to the places that were kept for these slots.
  | place_kept(List<Size>)
  // The rest are only given for pins.
  | unknown_article
  // Only articles that were set aside have the id.
  | set_aside
  | unknown_slot
  // Another pin has this slot.
  | slot_taken(Size)
  // Another pin has put the article in this slot.
  | pinned_elsewhere(Size)
