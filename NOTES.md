# Notes

## Open questions about the spec
None.

## Rules that must always hold
1. An event appears on the page at most once.
2. No publisher has more slots than it's allowed, and nor does a region or a topic.
3. An article whose correction or retraction is in the input is never on the page, even if an editor pinned it, or the notice is in an article that's set aside.
4. An editor's valid choice stays in place: a pinned article is in its slot, and an excluded one is off the page.
5. A pin that isn't followed is reported, with what it conflicts with. It only gives way to earlier pins.
6. Every article that's omitted has a reason. Its reasons are true, and are all that stood in its way at its turn.
7. A slot is only empty if no article could go in it, apart from those that are set aside.
8. Each strength that's reported is the article's score, discounted for its age, whether or not it's pinned.
9. An article that's set aside is never on the page, and changes the page only by what it corrects or retracts.
10. Every article in the input is placed, omitted or set aside, exactly once, and the faults given for it are true and complete.
11. A call frees all of its memory.

## Other rules that a user would notice
- Ids, slot names and tags are compared byte for byte. Two spellings of an Arabic name are two publishers, so pass stable keys.
- An article that's dated up to exactly 24 hours ahead has its full score, and no more, until its date comes. One that's dated further ahead is set aside. No article is too old to fill a slot.
- Of two articles that are equally strong, the newer goes first, and then the one whose id sorts first. Two that are equal on paper do tie. Two that only differ in about the sixteenth digit may be ranked either way.
- After about a thousand half-lives an article's strength is reported as zero, but it still ranks by its true strength, above any article whose score is zero.
- Ages and the half-life count in whole microseconds, and anything finer is dropped, even before an age is compared with the 24 hours.
- A correction or a retraction counts whatever its age, event or publisher, and even if it's excluded, withdrawn or set aside itself. If there are several of one kind, the reason names the first in the input, by its id, even an empty one.
- A faulty copy of an article that already stands gets `repeated_id` as well as its own faults.
- Corrections, retractions and exclusions may name ids that aren't in the input, and that isn't reported.
- The region and topic limits bind editors too, and a slot stays empty rather than pass one.
- Of two pins that conflict the earlier stands, and an exclusion beats any pin. So list pins by authority.
- A correction or a retraction competes on its own score, like any article. It doesn't inherit a pin from the article that it withdraws.
- The same pin given twice is no conflict.
- A refused pin holds nothing. Its slot is filled like any other, and its article still competes.
- A refused pin is reported against the pins that stand, and not against other refused pins.
- A pin of an unknown article or slot gets only that reason. If both are unknown, it's the article that's reported.
- A pin of an id that only articles that were set aside have gets only `set_aside`, whatever its slot. That goes for the empty id too, if an article has no id.
- A pin of an article that's already pinned elsewhere gets only that reason, and that its slot is taken if it is.
- Reasons are listed in this order: retracted, corrected, excluded, same event, the publisher's, region's and topic's limits, pinned elsewhere, and last a full page or a taken slot.
- A slot's name may be empty.
