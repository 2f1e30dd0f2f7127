# Notes

## Open questions about the spec
1. **Do the region and topic limits bind editors?** The spec only makes the publisher limit absolute. Here all three bind everyone: a pin that would pass a limit is refused and reported, and a slot stays empty rather than pass one.
2. **Which of two conflicting pins stands?** Here the earlier in the list does, and an exclusion beats any pin. So the caller should list pins by authority.
3. **May a correction or a retraction notice be on the page itself?** Here it competes on its own score, like any article. It doesn't inherit a pin from the article that it withdraws.
4. **Does a correction bar other publishers' copies of the same story?** Here it only bars the ids that it names. So when a wire story is retracted, another publisher's copy of it may take its slot.
5. **Should a stronger article give way, to fill an empty slot?** Here it doesn't. With one slot for each publisher, WAM's summit story (9) shuts out both WAM's final (8) and Bayan's summit story (7), and the second slot stays empty, though those two would fill the page. The alternative is to search for the fullest page, which may drop the best story.
6. **Should an article that's dated in the future be trusted?** Here it counts as new until its date comes. So a score of 60 that's dated next year beats an honest 90 that's four hours old, at a half-life of six hours, and a feed that labels Dubai time as UTC gains four hours. The alternative is to leave such an article off, with a reason. Until then, the caller should count age from when it first saw the article, if that's earlier.
7. **Should one bad article cost the whole page?** Here it does: an article that's fetched twice, or has no event, gets the request refused. The alternative is to leave that article off, with a reason, and still honor what it corrects or retracts.
8. **Should untagged articles share a limit?** Here an empty region or topic is a tag like any other, so they do, and that can leave slots empty. The alternative is to exempt them, which a caller can do now by `Except("", math.MaxInt)`.
9. **What of an article that's corrected in place?** If it keeps its id and names that id in `Corrects`, here it bars itself, and the corrected text never shows. The alternative is to ignore an article's mention of itself.

## Rules that must always hold
1. An event appears on the page at most once.
2. No publisher has more slots than it's allowed, and nor does a region or a topic.
3. An article whose correction or retraction is in the input is never on the page, even if an editor pinned it.
4. An editor's valid choice stays in place: a pinned article is in its slot, and an excluded one is off the page.
5. A pin that isn't followed is reported, with what it conflicts with. It only gives way to earlier pins.
6. Every article that's left off has a reason. Its reasons are true, and are all that stood in its way at its turn.
7. A slot is only empty if no article could go in it.
8. Each strength that's reported is the article's score, discounted for its age, whether or not it's pinned.

## Other rules that a user would notice
- Ids, slot names and tags are compared byte for byte. Two spellings of an Arabic name are two publishers, so pass stable keys.
- A negative age counts as zero, so a postdated article has its full score, and no more, until its date comes. No article is too old to fill a slot.
- Of two articles that are equally strong, the newer goes first, and then the one whose id sorts first. Two that are equal on paper do tie. Two that only differ in about the sixteenth digit may be ranked either way.
- After about a thousand half-lives an article's strength is reported as zero, but it still ranks by its true strength, above any article whose score is zero.
- Ages and the half-life count in whole microseconds, and anything finer is dropped.
- A correction or a retraction counts whatever its age, event or publisher, and even if it's excluded or withdrawn itself. If there are several of one kind, the reason names the first in the input.
- Corrections, retractions and exclusions may name ids that aren't in the input, and that isn't reported.
- The same pin given twice is no conflict.
- A refused pin holds nothing. Its slot is filled like any other, and its article still competes.
- A refused pin is reported against the pins that stand, and not against other refused pins.
- A pin of an unknown article or slot gets only that reason. If both are unknown, it's the article that's reported.
- A pin of an article that's already pinned elsewhere gets only that reason, and that its slot is taken if it is.
- Reasons are listed in this order: retracted, corrected, excluded, same event, the publisher's, region's and topic's limits, pinned elsewhere, and last a full page or a taken slot.
- A slot's name may be empty.
