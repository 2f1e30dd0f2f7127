# Notes

README.md explains the words that these rules use.

## Rules that must always hold
1. An event appears on the page at most once.
2. No publisher, region or topic has more slots than it's allowed, even by a pin, and even if a slot stays empty.
3. An article is never on the page if an editor excluded it, or if its correction or retraction is in the input. That holds even against a pin.
4. Every pin is in place, passed or a conflict, and just one of these. A valid pin gives way only to earlier pins. It passes only to the correction where its steps stop, never to an older one, and never to another event than the pinned article's, if that article stands. No step leaves an id that's empty, retracted or excluded. A conflict says what kept out the pinned article, and any correction where the pin stopped.
5. Every article in the input is placed, omitted or set aside, exactly once. One that's set aside is given just the faults that it has, and changes the page only by what it corrects or retracts.
6. Every omitted article has a reason. Its reasons are true, and are all that stood in its way at its turn. Only `place_kept` may name a weaker article that isn't pinned.
7. A slot is only empty if no omitted article that it accepts could be added to the finished page. For a flexible slot, that's no omitted article at all.
8. A slot holds only an article that meets its terms, unless a pin put it there or the slot is flexible, and just the slots whose terms aren't met are listed as unmet. Terms never move a pin, or get an article past another of these rules.
9. Each strength that's reported is the article's score, discounted for its age, whether or not it's pinned.
10. No limit is lost or changed by going through JSON.
11. A call frees all of its memory.

## Other rules that a user would notice
### Names, ages and ranks
- Ids, slot names and tags are compared byte for byte. Two spellings of an Arabic name are two publishers, so pass stable keys.
- A slot's name may be empty.
- Ages and the half-life count in whole microseconds, and anything finer is dropped, even before an age is compared with the 24 hours or with a slot's greatest age.
- Two articles that are equally strong on paper do tie. Two that only differ in about the sixteenth digit may be ranked either way.
- After about a thousand half-lives an article's strength is reported as zero, but it still ranks by its true strength, above any article whose score is zero.
- A faulty copy of an article that already stands gets `repeated_id` as well as its own faults.

### Notices and exclusions
- A notice bars what it names whatever its age, event or publisher, and even if it's barred itself.
- If several notices of one kind name an article, the reason names the first in the input, by its id, even an empty one.
- Notices and exclusions may name ids that aren't in the input, and that isn't reported.
- An exclusion or a pin means the article that stands under its id.
- A notice that no pin passed to competes on its own score, even if what it names is excluded or retracted.

### Pins
- Of two pins that conflict the earlier stands, and an exclusion beats any pin. So list pins by authority.
- The same pin given twice is no conflict, and if it passes it's listed twice. A pin also passes if another pin put its correction in the same slot.
- A refused pin holds nothing. Its slot is filled like any other, and its article still competes.
- A step goes to the correction with the latest date, whatever its score or publisher, and on a tie to the id that sorts first. That holds even if it's barred, dated ahead, or dated before the article that it corrects.
- An article that corrects its own id is a ring of one, unless a newer correction takes the pin from it.
- When a pin passes, it's the correction's own tags that count toward the limits.

### Terms
- An empty list, or a greatest age of zero, sets no term. An article of exactly the greatest age is accepted.
- Places are kept while a region or a topic has some left under its limit, but no more than it has free reserved slots. If an article's region and topic are both in that state, its slot must be reserved for both.
- Only places are kept, and not articles. So the day's one sport story may lead and leave the sport box empty, if sport has places to spare.
- A slot that lists the same region or topic twice, and no other, takes exactly one, and so is reserved for it.
- A slot that both takes and refuses a tag refuses it. Such terms aren't an error. Only the list of what it takes decides whether it's reserved, so one that takes sport and culture, and refuses culture, isn't.
- A greatest age of under a microsecond is still a term, which only new articles meet. An article that's dated ahead meets any greatest age.
- An empty slot is never unmet, and nor is a released one whose article meets the caller's terms.

### Reasons and errors
- Reasons are listed in this order: retracted, corrected, excluded, same event, the publisher's, region's and topic's limits, pinned elsewhere, and last a full page, `no_slot`, `place_kept` or a taken slot.
- `place_kept` names the slots that the places were kept for, once each and in page order, with the articles that they ended up holding.
- A conflict's `Reasons` are about the id that the pin names. Its `StopReasons` are what a pin of the correction would get in its place. It names no correction if the pin didn't move, or met a ring.
- A refused pin is reported against all the pins that are followed, even later ones, and not against other refused pins.
- A refused pin of an unknown article or slot gets only that reason. If both are unknown, it's the article that's reported.
- A refused pin of an id that only articles that were set aside have gets only `set_aside`, whatever its slot. A pin of the empty id gets it too, if an article has no id.
- A pin of an article that's already pinned elsewhere gets only that reason, and that its slot is taken if it is.
- A pin that moved names where it stopped even if its slot doesn't exist, and then that correction's only reason is `unknown_slot`.
- Passed pins, conflicts and articles that are set aside are listed in the request's order, and slots in page order.
- Faults are listed in this order: `no_id`, `no_event`, `no_publisher`, `bad_score`, `postdated`, `repeated_id`.
- Text that isn't UTF-8 is an error even in an article that would be set aside.
- Of several terms for slots that don't exist, the error names the one that sorts first.

### JSON
- Inside a limit, these are errors: a field that's misspelled or in another case, a field or a name that's given twice, a `null`, and a number that isn't written as an integer or doesn't fit in an `int`. A name that isn't UTF-8 can be neither written nor read.
- A limit that's read from JSON replaces all that its variable held, even if it's `null` or `{}`. A negative one is written and read as it is, and it's `Select` that refuses it.
