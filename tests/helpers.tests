// Builds the requests that several files of tests use, and reads each part of select's answer.

import /frontpage { select }
import /src/page { Fault, Reason }
import /src/request { Article, Pin, Request, Tags, Terms }
import /src/samples { request_for, story }

pub fn lead_and_side(articles: [Article]) -> Request {
  Request { ..request_for(0, articles), slots: ["lead", "side"] }
}

// Each pair is a slot's name and its terms.
pub fn lead_side_and_box(terms: [(Str, Terms)], articles: [Article]) -> Request {
  Request {
    ..request_for(0, articles),
    slots: ["lead", "side", "box"],
    terms: Map.of(terms, ((name, given)) => ("{name}", given)),
  }
}

pub fn three_stories() -> Request {
  request_for(3, [story("a", 9.0), story("b", 8.0), story("c", 7.0)])
}

// Each pin is an article's id and a slot's name.
pub fn with_pins(request: Request, pins: [(Str, Str)]) -> Request {
  Request { ..request, pins: pins.map(((article, slot)) => Pin { article, slot }) }
}

pub fn only(tags: [Text]) -> Tags { Tags { takes: Set.of(tags) } }

// Returns the id in each slot, or "-" for an empty one.
pub fn layout(request: Request) -> List<Text> {
  select(request).slots
    .map(held => held.map(placed => request.articles[placed.article].id) else "-")
}

pub fn pinned_slots(request: Request) -> List<Bool> {
  select(request).slots.map(held => held?.is_pinned == true)
}

pub fn left_off(request: Request) -> List<(Text, List<Reason>)> {
  select(request).omissions
    .map(omission => (request.articles[omission.article].id, omission.reasons))
}

pub fn faulty(request: Request) -> List<(Size, List<Fault>)> {
  select(request).set_aside.map(entry => (entry.article, entry.faults))
}

pub fn passed(request: Request) -> List<(Size, Text)> {
  select(request).passed.map(entry => (entry.pin, request.articles[entry.correction].id))
}

pub fn conflicts(request: Request) -> List<(Size, List<Reason>)> {
  select(request).conflicts.map(conflict => (conflict.pin, conflict.reasons))
}

// Returns each conflict that names a correction where its pin stopped.
pub fn stopped(request: Request) -> List<(Size, Text, List<Reason>)> {
  select(request).conflicts.filter_map(conflict => {
    correction = try conflict.correction
    (conflict.pin, request.articles[correction.article].id, correction.reasons)
  })
}
