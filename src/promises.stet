// What select promises, in the order of its claims in frontpage.stet. The promises are written from
// the spec, and call none of the code that they judge, so that one slip can't change both.
//
// They're built from the definitions in this module's parts, in definitions/:
//   rules      events, limits and bars, and whether an article fits on a page
//   faults     which articles have faults, and which stand
//   omissions  when an omitted article's reasons are true and complete
//   ranking    strengths, the order of the turns, and the page as it was at a turn
//   terms      which articles a slot accepts, and which slots places are kept for
//   steps      a pin's steps from correction to correction, and where they stop
//   pins       what a pin asks for, whether it got that, and a conflict's reasons

part definitions/rules, definitions/faults, definitions/omissions, definitions/ranking
part definitions/terms, definitions/steps, definitions/pins

import ./page {
  Conflict, Fault, Omission, PassedPin, Placement, Reason, RefusedCorrection, SetAside,
}
import ./request { Article, Facet, HalfLife, Pin, Request, Tags, Terms }
import ./validation { Problem }

// ---- Requests ----

// The requests that select has to accept.
pub spec fn is_valid(request: Request) -> Bool {
  (every name, _ in request.terms { request.slots.has(name) })
    and every j in 0..request.slots.size {
      every i in 0..j { request.slots[i] != request.slots[j] }
    }
}

// The slot that the problem names really has that fault.
pub spec fn has_problem(request: Request, problem: Problem) -> Bool {
  match problem {
    :repeated_slot(at) => at < request.slots.size
      and any i in 0..at { request.slots[i] == request.slots[at] }
    :terms_for_unknown_slot(name) => request.terms.has(name) and not request.slots.has(name)
  }
}

// ---- The rules of a page ----

// The page has the request's slots, and only the request's articles.
pub spec fn is_page_for(request: Request, slots: [Placement?]) -> Bool {
  slots.size == request.slots.size and every held in slots {
    if held is some(placed) { placed.article < request.articles.size }
  }
}

pub spec fn has_no_event_twice(request: Request, slots: [Placement?]) -> Bool {
  every event: Text { slots.count(held => covers(request, held, event)) <= 1 }
}

pub spec fn is_within_limits(request: Request, slots: [Placement?]) -> Bool {
  every facet: Facet {
    every tag: Text {
      if limit_for(request, facet, tag) is some(limit) {
        share(request, slots, facet, tag) <= limit
      }
    }
  }
}

pub spec fn has_nothing_barred(request: Request, slots: [Placement?]) -> Bool {
  every held in slots {
    if article_in(request, held) is some(article) { not is_barred(request, article.id) }
  }
}

// ---- Faulty articles ----

// Each article that doesn't stand is listed once, in the order of the input, and no other is.
pub spec fn sets_aside_the_faulty(request: Request, set_aside: [SetAside]) -> Bool {
  (every i in 1..set_aside.size { set_aside[i - 1].article < set_aside[i].article })
    and every at in 0..request.articles.size {
      times_set_aside(set_aside, at) == Int(not stands(request, at))
    }
}

// Each article that's set aside has a fault, and is listed with just the faults that it has, each
// once and in order.
pub spec fn has_true_faults(request: Request, set_aside: [SetAside]) -> Bool {
  every entry in set_aside {
    not entry.faults.is_empty()
      and (every i in 1..entry.faults.size { Int(entry.faults[i - 1]) < Int(entry.faults[i]) })
      and every fault: Fault {
        entry.faults.has(fault) == has_fault(request, entry.article, fault)
      }
  }
}

pub spec fn has_nothing_set_aside(request: Request, slots: [Placement?]) -> Bool {
  every held in slots {
    if held is some(placed) { stands(request, placed.article) }
  }
}

// ---- Omissions ----

// Each article is placed, omitted or set aside, exactly once.
pub spec fn accounts_for_every_article(
  request: Request,
  slots: [Placement?],
  omissions: [Omission],
  set_aside: [SetAside],
) -> Bool {
  every at in 0..request.articles.size {
    times_placed(slots, at) + times_omitted(omissions, at) + times_set_aside(set_aside, at) == 1
  }
}

// Each omission lists all that stood in the article's way when its turn came.
pub spec fn leaves_out_no_reason(
  request: Request,
  slots: [Placement?],
  omissions: [Omission],
) -> Bool {
  every omission in omissions {
    lists_all_in_the_way(request, ahead_of(request, slots, omission.article), omission)
  }
}

// Each omission has a reason, and all of its reasons are true.
pub spec fn explains_omissions(
  request: Request,
  slots: [Placement?],
  omissions: [Omission],
) -> Bool {
  every omission in omissions {
    omission.article < request.articles.size
      and not omission.reasons.is_empty()
      and every reason in omission.reasons {
        says_free_slots_were_closed(reason)
          or is_true_of_article(request, slots, request.articles[omission.article], reason)
      }
  }
}

// Each slot that's blamed for an omission holds a pin, or an article that's at least as strong and
// doesn't lose the tie.
pub spec fn never_favors_the_weaker(
  request: Request,
  slots: [Placement?],
  omissions: [Omission],
) -> Bool {
  every omission in omissions {
    every reason in omission.reasons {
      every slot, held in slots {
        if blames(reason, slot) {
          held is some(placed) and outranks(request, placed, omission.article, omission.strength)
        }
      }
    }
  }
}

// If a slot is empty, no article that stands and may be in it could be added to the page as it is.
pub spec fn wastes_no_slot(request: Request, slots: [Placement?]) -> Bool {
  every slot, held in slots {
    every at, article in request.articles {
      if held is none and stands(request, at) and may_hold(request, slot, article) {
        not fits(request, slots, article)
      }
    }
  }
}

// ---- Ranking ----

pub spec fn places_at_true_strength(request: Request, slots: [Placement?]) -> Bool {
  every held in slots {
    if held is some(placed) { is_strength_of(request, placed.article, placed.strength) }
  }
}

pub spec fn omits_at_true_strength(request: Request, omissions: [Omission]) -> Bool {
  every omission in omissions { is_strength_of(request, omission.article, omission.strength) }
}

// An article that no editor pinned is never below an empty slot, or below another such article
// that it goes before.
pub spec fn fills_slots_in_order(request: Request, slots: [Placement?]) -> Bool {
  every j in 0..slots.size {
    every i in 0..j {
      if slots[j] is some(lower) and not lower.is_pinned {
        slots[i] is some(upper)
          and (upper.is_pinned or not goes_before(request, lower.article, upper.article))
      }
    }
  }
}

pub spec fn lists_omissions_in_order(request: Request, omissions: [Omission]) -> Bool {
  every j in 0..omissions.size {
    every i in 0..j {
      not goes_before(request, omissions[j].article, omissions[i].article)
    }
  }
}

// ---- Terms ----

// A slot holds only an article that meets its terms, unless it's pinned or the slot is flexible.
pub spec fn keeps_to_terms(request: Request, slots: [Placement?]) -> Bool {
  every slot, held in slots {
    if held is some(placed) and not placed.is_pinned {
      article_in(request, held) is some(article) and may_hold(request, slot, article)
    }
  }
}

// These are just the slots whose articles don't meet their terms, once each and in page order.
pub spec fn lists_the_unmet(request: Request, slots: [Placement?], unmet: [Size]) -> Bool {
  (every i in 1..unmet.size { unmet[i - 1] < unmet[i] })
    and (every slot in unmet { is_unmet(request, slots, slot) })
    and every slot in 0..slots.size {
      if is_unmet(request, slots, slot) { unmet.any(each => each == slot) }
    }
}

// No further slot would be released.
pub spec fn is_settled(request: Request, released: [Bool], slots: [Placement?]) -> Bool {
  every slot, held in slots {
    if held is none and terms_of(request, slot) is not none { is_released(released, slot) }
  }
}

// Each article that no editor pinned is in the most prominent slot that it could take at its turn.
pub spec fn gives_each_its_slot(request: Request, released: [Bool], slots: [Placement?]) -> Bool {
  every slot, held in slots {
    if held is some(placed) and not placed.is_pinned {
      placed.article < request.articles.size
        and is_first_to_take(
          request,
          released,
          ahead_of(request, slots, placed.article),
          slot,
          request.articles[placed.article],
        )
    }
  }
}

// If an omitted article could take no slot at its turn, its last reason says why, and no other
// reason is about the lack of a slot.
pub spec fn explains_lack_of_slots(
  request: Request,
  released: [Bool],
  slots: [Placement?],
  omissions: [Omission],
) -> Bool {
  every omission in omissions {
    omission.article < request.articles.size
      and ends_with_any_lack_of_slot(
        request,
        released,
        ahead_of(request, slots, omission.article),
        request.articles[omission.article],
        omission.reasons,
      )
  }
}

// ---- Pins ----

// Each pin is in place, listed as passed or reported as a conflict, and just one of these. It's a
// conflict just if its slot lacks the article that it asks for, and each filled slot is some pin's.
pub spec fn accounts_for_every_pin(
  request: Request,
  pinned: [Placement?],
  passed: [PassedPin],
  conflicts: [Conflict],
) -> Bool {
  has_only_pins(request, pinned) and every at, pin in request.pins {
    times_refused(conflicts, at) == Int(not shows_wanted_article(request, pinned, pin))
      and Int(shows_named_article(request, pinned, pin))
          + times_passed(passed, at)
          + times_refused(conflicts, at)
        == 1
  }
}

// Each conflict has a reason, and all of its reasons are true of the id that the pin names.
pub spec fn explains_conflicts(
  request: Request,
  pinned: [Placement?],
  conflicts: [Conflict],
) -> Bool {
  every conflict in conflicts {
    conflict.pin < request.pins.size
      and not conflict.reasons.is_empty()
      and every reason in conflict.reasons {
        is_true_of_pin(request, pinned, request.pins[conflict.pin], reason)
      }
  }
}

// The conflicts are in the order of their pins, and each lists all that its pin conflicts with.
pub spec fn reports_conflicts_in_full(
  request: Request,
  pinned: [Placement?],
  conflicts: [Conflict],
) -> Bool {
  (every i in 1..conflicts.size { conflicts[i - 1].pin < conflicts[i].pin })
    and every conflict in conflicts {
      conflict.pin < request.pins.size
        and lists_every_objection(request, pinned, request.pins[conflict.pin], conflict.reasons)
    }
}

// A conflict names a correction just if its pin stopped at one, and gives all the reasons, and only
// those, that a pin of that correction to the same slot would get.
pub spec fn explains_stops(request: Request, pinned: [Placement?], conflicts: [Conflict]) -> Bool {
  every conflict in conflicts {
    request.pins.get(conflict.pin) is some(pin)
      and explains_stop(request, pinned, pin, conflict.correction)
  }
}

// A pin is only refused if it's invalid, or conflicts with earlier pins that are followed.
pub spec fn yields_only_to_earlier_pins(request: Request, pinned: [Placement?]) -> Bool {
  every at, pin in request.pins {
    shows_wanted_article(request, pinned, pin)
      or not could_be_added(request, pinned_before(request, pinned, at), pin)
  }
}

// ---- Pins that pass to a correction ----

// The passed pins are in order, and each names the correction where it stops, which is in its slot.
pub spec fn passes_pins_to_their_stops(
  request: Request,
  pinned: [Placement?],
  passed: [PassedPin],
) -> Bool {
  (every i in 1..passed.size { passed[i - 1].pin < passed[i].pin }) and every entry in passed {
    entry.pin < request.pins.size
      and stops_at(request, request.pins[entry.pin].article, entry.correction)
      and any slot, name in request.slots {
        name == request.pins[entry.pin].slot
          and slot < pinned.size
          and pinned[slot] is some(placed)
          and placed.article == entry.correction
      }
  }
}

// No pin passes to an article about another event than the one that its editor chose.
pub spec fn keeps_pins_to_their_events(request: Request, passed: [PassedPin]) -> Bool {
  every entry in passed {
    request.pins.get(entry.pin) is some(pin)
      and request.articles.get(entry.correction) is some(correction)
      and (if standing_under(request, pin.article) is some(chosen) {
        correction.event == chosen.event
      })
  }
}

// A pin that names no article is a conflict, whatever the feed says, and names no correction.
pub spec fn refuses_blank_pins(request: Request, conflicts: [Conflict]) -> Bool {
  every at, pin in request.pins {
    if pin.article == "" {
      conflicts.any(conflict => conflict.pin == at and conflict.correction is none)
    }
  }
}

// Nothing is shown as an editor's choice unless an editor pinned it, or an earlier version of it,
// to that slot, and the id that was pinned isn't empty, retracted or excluded.
pub spec fn forges_no_pin(request: Request, pinned: [Placement?]) -> Bool {
  every slot, name in request.slots {
    if slot < pinned.size and article_in(request, pinned[slot]) is some(article) {
      any pin in request.pins {
        pin.slot == name
          and (article.id == pin.article or descends_from(request, article, pin.article))
          and pin.article != ""
          and not request.exclusions.has(pin.article)
          and not request.articles.any(notice => notice.retracts.has(pin.article))
      }
    }
  }
}
