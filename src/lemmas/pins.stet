// Why a pin's stop is a later version of its story, and the only article that can satisfy it.

part of pins

// Each step leads to a later version of the same story.
proof fn steps_keep_to_the_story(request: Request, id: Str, count: Int) {
  claim if after_steps(request, id, count) is some(at) {
    descends_within(request, request.articles[at], id, count)
      and (if standing_under(request, id) is some(original) {
        request.articles[at].event == original.event
      })
  }

  if count > 1 {
    steps_keep_to_the_story(request, id, count - 1)
    if after_steps(request, id, count - 1) is some(previous) {
      prove identical(
        standing_under(request, request.articles[previous].id),
        request.articles[previous],
      )
    }
  }
}

// A pin that stops at a correction named a corrected id, and has reached its story's last version.
proof fn a_stop_is_a_later_version(request: Request, id: Str) {
  claim if stop_of(request, id) is some(at) {
    stands(request, at)
      and stops_at(request, id, at)
      and successor_of(request, id) is not none
      and stop_of(request, request.articles[at].id) is none
      and descends_from(request, request.articles[at], id)
      and (if standing_under(request, id) is some(original) {
        request.articles[at].event == original.event
      })
  }

  prove every steps: Steps {
    if after_steps(request, id, steps.count) is some(at) {
      descends_within(request, request.articles[at], id, steps.count)
        and (if standing_under(request, id) is some(original) {
          request.articles[at].event == original.event
        })
    }
  } by {
    steps_keep_to_the_story(request, id, steps.count)
  }
}

// What's corrected is never on the page, and no other article there has the id of a pin's stop.
proof fn only_its_stop_follows_a_pin(request: Request, slots: [Placement?], pin: Pin) {
  require is_legal(request, slots)
  claim match stop_of(request, pin.article) {
    none => shows_wanted_article(request, slots, pin) == shows_named_article(request, slots, pin)
    some(at) => not shows_named_article(request, slots, pin) and every slot, held in slots {
      slot_satisfies_pin(request, slots, pin, slot)
        == (request.slots[slot] == pin.slot and held is some(placed) and placed.article == at)
    }
  }
}
