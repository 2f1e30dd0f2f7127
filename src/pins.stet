// Places the editors' pins, and reports those that passed to a correction or can't be followed.

part lemmas/pins

import ./bars { Bars }
import ./lemmas/placing { placing_keeps_it_legal, placing_removes_no_obstacle }
import ./obstacles { obstacles, slot_of }
import ./page { Conflict, PassedPin, Placement, Reason, RefusedCorrection }
import ./promises {
  Steps, accounts_for_every_pin, after_steps, could_be_added, descends_from, descends_within,
  explains_conflicts, explains_stops, fits, forges_no_pin, has_only_pins, is_legal, is_true_of_pin,
  is_valid, keeps_pins_to_their_events, lists_every_objection, passes_pins_to_their_stops,
  pinned_before, places_at_true_strength, refuses_blank_pins, reports_conflicts_in_full,
  shows_named_article, shows_wanted_article, slot_satisfies_pin, standing_position, standing_under,
  stands, stop_of, stops_at, successor_of, times_passed, times_refused, yields_only_to_earlier_pins,
}
import ./ranking { strength }
import ./request { Pin, Request }
import ./screening { Standing }
import ./successors { find_stops }

// What a pin's names mean, as positions in the request.
pub data ResolvedPin {
  // The article that stands under the pin's id, if one does.
  named: Size?,

  // The correction where the pin's steps end, if it moves and meets no ring.
  stop: Size?,

  // This is none if no slot has the name.
  slot: Size?,
}

// Returns the article that the pin asks for.
fn ResolvedPin.wanted(self) -> Size? { @stop else @named }

// Returns what each of the request's pins means, in their order.
pub fn resolve_pins(request: Request, bars: Bars, standing: Standing) -> List<ResolvedPin> {
  proved require bars.are_for(request), standing.is_for(request)
  claim are_resolved(request, result)

  stops = find_stops(request, bars, standing)
  List.filled_by(request.pins.size, at => ResolvedPin {
    named: standing.by_id.get(request.pins[at].article),
    stop: stops[at],
    slot: request.find_slot(request.pins[at].slot),
  })
}

pub spec fn are_resolved(request: Request, pins: [ResolvedPin]) -> Bool {
  pins.size == request.pins.size and every at, pin in request.pins {
    pins[at].named == standing_position(request, pin.article)
      and pins[at].stop == stop_of(request, pin.article)
      and pins[at].slot == request.slots.find_where(name => name == pin.slot)
  }
}

// Returns a page that has only the pins. Of two that conflict, the earlier one stands.
pub fn place_pins(request: Request, bars: Bars, pins: [ResolvedPin]) -> List<Placement?> {
  proved require bars.are_for(request), is_valid(request), are_resolved(request, pins)
  claim is_legal(request, result)
    and has_only_pins(request, result)
    and forges_no_pin(request, result)
  claim places_at_true_strength(request, result)
  claim yields_only_to_earlier_pins(request, result)
  claim every pin in request.pins { not could_be_added(request, result, pin) }

  var slots = List<Placement?>.filled(request.slots.size, none)
  for at, pin in pins {
    invariant is_legal(request, slots) and has_only_pins(request, slots)
    invariant every done in request.pins[..at] { not could_be_added(request, slots, done) }

    // Each pin is judged by the page that the earlier pins made.
    invariant identical(pinned_before(request, slots, at), slots)
    invariant every i in 0..at {
      shows_wanted_article(request, slots, request.pins[i])
        or not could_be_added(request, pinned_before(request, slots, i), request.pins[i])
    }

    proof a_stop_is_a_later_version(request, request.pins[at].article)
    article = pin.wanted() else continue
    slot = pin.slot else continue
    if slots[slot] is none and obstacles(request, bars, slots, article).is_empty() {
      placed = Placement {
        article,
        strength: strength(request.articles[article], request.half_life),
        is_pinned: true,
      }

      proof placing_keeps_it_legal(request, slots, slot, placed)
      proof placing_removes_no_obstacle(request, slots, slot, placed)

      // This pin is no repeat of an earlier one, so it changes nothing that they were judged by.
      prove every earlier in request.pins[..at] {
        not slot_satisfies_pin(request, slots.with_item_at(slot, placed), earlier, slot)
      }

      prove every i in 0..=at {
        identical(
          pinned_before(request, slots.with_item_at(slot, placed), i),
          pinned_before(request, slots, i),
        )
      }

      slots[slot] = placed
    }
  }

  slots
}

// Returns the pins that passed, and the others that aren't in place. Each of those is compared with
// all the pins that are followed, even the later ones, so that an editor who mends one conflict
// isn't surprised by another.
pub fn report_pins(
  request: Request,
  bars: Bars,
  pins: [ResolvedPin],
  slots: [Placement?],
) -> (List<PassedPin>, List<Conflict>) {
  proved require bars.are_for(request), is_legal(request, slots), is_valid(request)
  proved require has_only_pins(request, slots), are_resolved(request, pins)
  proved require every pin in request.pins { not could_be_added(request, slots, pin) }
  claim accounts_for_every_pin(request, slots, result.0, result.1)
  claim passes_pins_to_their_stops(request, slots, result.0)
  claim explains_conflicts(request, slots, result.1)
  claim reports_conflicts_in_full(request, slots, result.1)
  claim explains_stops(request, slots, result.1)
  claim keeps_pins_to_their_events(request, result.0)
  claim refuses_blank_pins(request, result.1)

  var passed = List<PassedPin>(), conflicts = List<Conflict>()
  for at, pin in pins {
    invariant every i in 0..request.pins.size {
      times_refused(conflicts, i)
        == Int(i < at and not shows_wanted_article(request, slots, request.pins[i]))
    }

    invariant every i in 0..request.pins.size {
      times_passed(passed, i) == Int(
        i < at
          and shows_wanted_article(request, slots, request.pins[i])
          and not shows_named_article(request, slots, request.pins[i])
      )
    }

    proof only_its_stop_follows_a_pin(request, slots, request.pins[at])
    proof a_stop_is_a_later_version(request, request.pins[at].article)
    if pin.slot is some(slot) and slots[slot] is some(placed) and placed.article == pin.wanted() {
      if pin.stop is some(correction) { passed.push(PassedPin { pin: at, correction }) }
      continue
    }

    reasons: List<Reason> = match pin.named {
      some(article) => objections(request, bars, slots, article, pin.slot)
      none => [why_none_stands(request, request.pins[at].article)]
    }

    correction = pin.stop.map(article => RefusedCorrection {
      article,
      reasons: objections(request, bars, slots, article, pin.slot),
    })

    conflicts.push(Conflict { pin: at, reasons, correction })
  }

  (passed, conflicts)
}

// Returns all that keeps a pin from putting the article in the slot, where it isn't already.
fn objections(
  request: Request,
  bars: Bars,
  slots: [Placement?],
  article: Size,
  wanted_slot: Size?,
) -> List<Reason> {
  proved require bars.are_for(request), is_legal(request, slots), is_valid(request)
  proved require stands(request, article)
  proved require if wanted_slot is some(slot) {
    slot < slots.size and slots[slot]?.article != article
  }

  claim result.is_empty()
    == (wanted_slot is some(slot)
      and slots[slot] is none
      and fits(request, slots, request.articles[article]))
  claim every pin: Pin {
    if pin.article == request.articles[article].id
        and request.slots.find_where(name => name == pin.slot) == wanted_slot {
      lists_every_objection(request, slots, pin, result)
        and every reason in result { is_true_of_pin(request, slots, pin, reason) }
    }
  }

  slot = wanted_slot else return [:unknown_slot]

  // An article that's on the page would otherwise be reported as its own rival.
  var reasons: List<Reason> = match slot_of(slots, article) {
    some(other) => [:pinned_elsewhere(other)]
    none => obstacles(request, bars, slots, article)
  }

  if slots[slot] is not none { reasons.push(:slot_taken(slot)) }
  reasons
}

fn why_none_stands(request: Request, id: Str) -> Reason {
  if request.articles.any(article => article.id == id) { :set_aside } else { :unknown_article }
}
