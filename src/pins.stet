// Places the editors' pins, and reports those that passed to a correction or can't be followed.

part lemmas/pins

import ./bars { Bars }
import ./lemmas/placing { placing_keeps_it_legal, placing_removes_no_obstacle }
import ./obstacles { obstacles, slot_of }
import ./page { Conflict, PassedPin, Placement, Reason, RefusedCorrection }
import ./promises {
  Steps, accounts_for_every_pin, after_steps, are_stops, could_be_added, descends_from,
  descends_within, explains_conflicts, explains_stops, forges_no_pin, has_only_pins, is_legal,
  is_true_of_pin, is_valid, keeps_pins_to_their_events, lists_every_objection,
  passes_pins_to_their_stops, pinned_before, places_at_true_strength, refuses_blank_pins,
  reports_conflicts_in_full, shows_named_article, shows_wanted_article, slot_satisfies_pin,
  standing_under, stands, stop_of, stops_at, successor_of, times_passed, times_refused,
  yields_only_to_earlier_pins,
}
import ./ranking { strength }
import ./request { Pin, Request }
import ./screening { Standing }

// Returns a page that has only the pins. Of two that conflict, the earlier one stands.
pub fn place_pins(
  request: Request,
  bars: Bars,
  standing: Standing,
  stops: [Size?],
) -> List<Placement?> {
  proved require bars.are_for(request), standing.is_for(request)
  proved require is_valid(request), are_stops(request, stops)
  claim is_legal(request, result)
    and has_only_pins(request, result)
    and forges_no_pin(request, result)
  claim places_at_true_strength(request, result)
  claim yields_only_to_earlier_pins(request, result)
  claim every pin in request.pins { not could_be_added(request, result, pin) }

  var slots = List<Placement?>.filled(request.slots.size, none)
  for at, pin in request.pins {
    invariant is_legal(request, slots) and has_only_pins(request, slots)
    invariant every done in request.pins[..at] { not could_be_added(request, slots, done) }

    // Each pin is judged by the page that the earlier pins made.
    invariant identical(pinned_before(request, slots, at), slots)
    invariant every i in 0..at {
      shows_wanted_article(request, slots, request.pins[i])
        or not could_be_added(request, pinned_before(request, slots, i), request.pins[i])
    }

    proof a_stop_is_a_later_version(request, pin.article)
    article = (stops[at] else standing.by_id.get(pin.article)) else continue
    slot = request.find_slot(pin.slot) else continue
    if slots[slot] is none and obstacles(request, bars, slots, article).is_empty() {
      placed = Placement {
        article,
        strength: strength(request.articles[article], request.half_life),
        is_pinned: true,
      }

      proof placing_keeps_it_legal(request, slots, slot, placed)
      proof placing_removes_no_obstacle(request, slots, slot, placed)

      // This pin is no repeat of an earlier one, so it changes nothing that they were judged by.
      prove every earlier in request.pins[..at] {
        not slot_satisfies_pin(request, slots.with_item_at(slot, placed), earlier, slot)
      }

      prove every i in 0..=at {
        identical(
          pinned_before(request, slots.with_item_at(slot, placed), i),
          pinned_before(request, slots, i),
        )
      }

      slots[slot] = placed
    }
  }

  slots
}

// Returns the pins that passed, and the others that aren't in place. Each of those is compared with
// all the pins that stand, even the later ones, so that an editor who mends one conflict isn't
// surprised by another.
pub fn report_pins(
  request: Request,
  bars: Bars,
  standing: Standing,
  stops: [Size?],
  slots: [Placement?],
) -> (List<PassedPin>, List<Conflict>) {
  proved require bars.are_for(request), standing.is_for(request)
  proved require is_legal(request, slots), is_valid(request)
  proved require has_only_pins(request, slots), are_stops(request, stops)
  proved require every pin in request.pins { not could_be_added(request, slots, pin) }
  claim accounts_for_every_pin(request, slots, result.0, result.1)
  claim passes_pins_to_their_stops(request, slots, result.0)
  claim explains_conflicts(request, slots, result.1)
  claim reports_conflicts_in_full(request, slots, result.1)
  claim explains_stops(request, slots, result.1)
  claim keeps_pins_to_their_events(request, result.0)
  claim refuses_blank_pins(request, result.1)

  var passed = List<PassedPin>(), conflicts = List<Conflict>()
  for at, pin in request.pins {
    invariant every i in 0..request.pins.size {
      times_refused(conflicts, i)
        == Int(i < at and not shows_wanted_article(request, slots, request.pins[i]))
    }

    invariant every i in 0..request.pins.size {
      times_passed(passed, i) == Int(
        i < at
          and shows_wanted_article(request, slots, request.pins[i])
          and not shows_named_article(request, slots, request.pins[i])
      )
    }

    proof only_its_stop_follows_a_pin(request, slots, pin)
    proof a_stop_is_a_later_version(request, pin.article)
    if stops[at] is some(correction)
        and request.find_slot(pin.slot) is some(slot)
        and slots[slot]?.article == correction {
      passed.push(PassedPin { pin: at, correction })
      continue
    }

    reasons = objections(request, bars, standing, slots, pin)
    if reasons.is_empty() { continue }

    var refused: RefusedCorrection? = none
    if stops[at] is some(correction) {
      moved = Pin { article: request.articles[correction].id, slot: pin.slot }
      proof only_its_stop_follows_a_pin(request, slots, moved)
      refused = RefusedCorrection {
        article: correction,
        reasons: objections(request, bars, standing, slots, moved),
      }
    }

    conflicts.push(Conflict { pin: at, reasons, correction: refused })
  }

  (passed, conflicts)
}

// Returns nothing for a pin that's in place, so two editors who make the same choice don't
// conflict.
fn objections(
  request: Request,
  bars: Bars,
  standing: Standing,
  slots: [Placement?],
  pin: Pin,
) -> List<Reason> {
  proved require bars.are_for(request), standing.is_for(request)
  proved require is_legal(request, slots), is_valid(request)
  proved require not could_be_added(request, slots, pin)
  proved require shows_wanted_article(request, slots, pin)
    == shows_named_article(request, slots, pin)
  claim result.is_empty() == shows_wanted_article(request, slots, pin)
  claim every reason in result { is_true_of_pin(request, slots, pin, reason) }
  claim result.is_empty() or lists_every_objection(request, slots, pin, result)

  article = standing.by_id.get(pin.article) else {
    is_known = request.articles.any(each => each.id == pin.article)
    return if is_known { [:set_aside] } else { [:unknown_article] }
  }

  slot = request.find_slot(pin.slot) else return [:unknown_slot]
  if slots[slot] is some(placed) and placed.article == article { return [] }

  // An article that's on the page would otherwise be reported as its own rival.
  var reasons: List<Reason> = match slot_of(slots, article) {
    some(other) => [:pinned_elsewhere(other)]
    none => obstacles(request, bars, slots, article)
  }

  if slots[slot] is not none { reasons.push(:slot_taken(slot)) }
  reasons
}
