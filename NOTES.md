# Notes

## Open questions about the spec
None.

## Rules that must always hold
1. An event appears on the page at most once.
2. No publisher has more slots than it's allowed, and nor does a region or a topic.
3. An article whose correction or retraction is in the input is never on the page, even if an editor pinned it or what it corrects, or the notice is in an article that's set aside.
4. An editor's valid choice stays in place: a pinned article, or the correction that its pin passed to, is in its slot, and an excluded one is off the page.
5. Every pin is in place, listed as passed, or reported with what it conflicts with, and just one of these. It only gives way to earlier pins, which may have passed. If it stopped at a correction, its conflict says what kept that one out.
6. Every article that's omitted has a reason. Its reasons are true, and are all that stood in its way at its turn.
7. A slot is only empty if no omitted article that it accepts could be added to the finished page. For a flexible slot, that's no omitted article at all.
8. Each strength that's reported is the article's score, discounted for its age, whether or not it's pinned.
9. An article that's set aside is never on the page, and changes the page only by what it corrects or retracts.
10. Every article in the input is placed, omitted or set aside, exactly once, and the faults given for it are true and complete.
11. A call frees all of its memory.
12. A slot holds only an article that meets its terms, unless an editor pinned it there, a pin passed to it, or the slot is flexible. Just the slots whose terms aren't met are listed as unmet.
13. Terms never get an article past an event, a limit, a notice or an exclusion, and never move a pin.
14. Only `place_kept` may name a weaker article that isn't pinned.
15. A pin only passes to the correction where its steps stop. It never falls back on an older one, and never moves on from an id that's empty, retracted or excluded. So where no pin names an id that's corrected, none passes.
16. A pin never passes to an article about another event than the pinned article's, if that article stands.
17. No limit is lost or changed by going through JSON.

## Other rules that a user would notice
- Ids, slot names and tags are compared byte for byte. Two spellings of an Arabic name are two publishers, so pass stable keys.
- An article that's dated up to exactly 24 hours ahead has its full score, and no more, until its date comes. One that's dated further ahead is set aside. No article is too old for a slot that has no greatest age.
- Of two articles that are equally strong, the newer goes first, and then the one whose id sorts first. Two that are equal on paper do tie. Two that only differ in about the sixteenth digit may be ranked either way.
- After about a thousand half-lives an article's strength is reported as zero, but it still ranks by its true strength, above any article whose score is zero.
- Ages and the half-life count in whole microseconds, and anything finer is dropped, even before an age is compared with the 24 hours or with a slot's greatest age. A greatest age of under a microsecond is still a term, which only new articles meet, and any negative one is refused.
- A correction or a retraction bars what it names whatever its age, event or publisher, and even if it's excluded, withdrawn or set aside itself. If there are several of one kind, the reason names the first in the input, by its id, even an empty one.
- A faulty copy of an article that already stands gets `repeated_id` as well as its own faults.
- Corrections, retractions and exclusions may name ids that aren't in the input, and that isn't reported.
- The region and topic limits bind editors too, and a slot stays empty rather than pass one.
- Of two pins that conflict the earlier stands, and an exclusion beats any pin. So list pins by authority.
- A retraction, or a correction that no pin passed to, competes on its own score, like any article.
- When a pin passes, it's the correction's own tags that count toward the limits.
- A step goes to the newest correction of an id even if that's dated before the article that it corrects.
- A correction that's set aside is no link in a chain. So a pin doesn't reach an article that corrects only that one.
- An article that corrects its own id is a ring of one, unless a newer correction takes the pin from it.
- The same pin given twice is no conflict, and if it passes it's listed twice. A pin also passes if another pin put its correction in the same slot.
- A pin that moved names where it stopped even if its slot doesn't exist, and then that correction's only reason is `unknown_slot`.
- A refused pin holds nothing. Its slot is filled like any other, and its article still competes.
- A refused pin is reported against the pins that stand, and not against other refused pins.
- A pin of an unknown article or slot gets only that reason, unless it passes. If both are unknown, it's the article that's reported.
- A pin of an id that only articles that were set aside have gets only `set_aside`, whatever its slot, unless it passes. A pin of the empty id gets it too, if an article has no id.
- A pin of an article that's already pinned elsewhere gets only that reason, and that its slot is taken if it is.
- Reasons are listed in this order: retracted, corrected, excluded, same event, the publisher's, region's and topic's limits, pinned elsewhere, and last a full page, `no_slot`, `place_kept` or a taken slot.
- A limit that's read from JSON replaces all that its variable held, even if it's `null` or `{}`. A negative one is written and read as it is, and it's `Select` that refuses it.
- A slot's name may be empty.
- A slot that lists the same region or topic twice, and no other, takes exactly one, and so is reserved for it.
- A slot that both takes and refuses a tag refuses it. Such terms aren't an error. Only the list of what it takes decides whether it's reserved, so one that takes sport and culture, and refuses culture, isn't.
- Empty slots are released all at once, even where releasing one would have let an article fill another.
- An article that's dated ahead meets any greatest age.
- An empty slot is never unmet, and nor is a released one whose article meets the caller's terms.
- Of several terms for slots that don't exist, the refusal names the one that sorts first.
