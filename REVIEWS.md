# Reviews

## 2027-01-07, of 5bec1d7
**No bug was found.** There are six cases below for the owner to decide.

### What was tried
All of it went through the Go package and a release build, from a caller that isn't committed.
- 400,000 drawn requests, with faulty articles, notices, pins, terms, limits, many ties and odd text. Every field of each answer matched a second model, written for this review. 55,430 pins passed in them, and 7,649 omissions had `place_kept`.
- 400,000 strengths, over a wide range of scores, ages and half-lives. All were in the right order, and those above 1e-300 were right to 15 digits. The ends of each range were tried too.
- 5,000 goroutines sharing one request, 12,000 calls from threads that then end, and 200,000 calls in a row. The shared request always got the same answer, and memory held steady. Go's race detector and its strict cgo checks found nothing.
- 100,000 articles and 100 slots, with all the articles tied, of one event, of one id, or correcting one pinned id. Each took under a second. 1,000 stale pins took 2.3 s, 100 releases one by one 3.3 s, and a million articles 4.1 s.
- The README's commands and first example, and the package copied into another module.

### For the owner to decide
Each of these does what NOTES.md says, but could hurt a news desk. The slots are lead and side, and the half-life is 6 hours. The articles are a (90, 3 hours old), b (80) and c (70), each with its own event and publisher, and a is pinned to lead. a2, a3 and a4 have a's event and publisher, and score 5 unless a case says otherwise.

1. **Any publisher can take a pinned slot by naming its article in `Corrects`.** Add a2 (60, an hour old), which corrects a, and x (0, new), from another publisher and about another event, which also names a. Lead is x, marked as pinned, and there's no conflict. Neither a nor a2 is on the page. So one wrong id in a feed puts an article that no editor chose in the lead, whatever the lead's terms. Should a pin pass only to a correction from the same publisher, or about the same event?
2. **A pin can pass to an outdated correction when the latest is in the input** (NOTES.md, questions 1 and 2). a2 (2 hours old) and a3 (an hour old) correct a, and a4 (new) corrects only a3. Lead is a2, the oldest of the three, and a4 is omitted with `same_event`. It's reported as an ordinary passed pin. Lead is also a2 if there's no a4, and a3 is set aside for having no event. Should the pin go to a4, or be a conflict, and not fall back on a2?
3. **Of two corrections that are dated ahead, the earlier may get the pin.** A feed that labels Dubai time as UTC is 4 hours ahead. It gives a2 an age of −2 hours, and the later a3 an age of −3 hours, and both correct a. Lead is a2, since both count as new and its id sorts first. With ids that count up, the later fix is hidden for as long as both are dated ahead. Should their dates decide?
4. **A story that's corrected twice can still drop off the page** (question 2). a2 corrects a, and a3 corrects only a2. Lead is b, side is c, and the pin is a conflict, as corrected by a2.
5. **A conflict can give an editor the wrong idea** (question 3). a has left the feed, and a2 corrects it. Each publisher may have one slot, and an earlier pin puts b, here from a's publisher, in side. The pin's only reason is "no article has that ID", though it was the limit that stopped it.
6. **A story that's excluded or retracted can lead, as its correction.** There's no pin, an editor excludes a, and a2 (95) corrects it. Lead is a2. It's the same if a is retracted instead. Should that bar its corrections too?

## 2027-01-07, of 8c1ec99
**No bug was found.** This review looked where the one above didn't. It adds cases 7 to 14 for the owner to decide.

### What was tried
All of it went through the Go package, from callers that aren't committed. The current code was a release build.
- The tickets' promise of "the same answer as today, about as fast". The code from before each of the last three tickets gave the same answers as today's, on 100,000 to 300,000 drawn requests that don't use what was added since. Its times were alike too.
- Text of up to 1,200 bytes in read-only memory that touches an unreadable page, and every Unicode character as the id of a tied article. Nothing crashed, and the order was right.
- Running out of memory in the library, four times in one process. Each call returned an error, and the next small one was right. Memory leveled off over six rounds of eight large calls at once.
- The Go tests, less the large ones, with AddressSanitizer and with the profiler, and the concurrent one with constant garbage collection. The demo as a static, position-independent or unoptimized build, and from a folder with an Arabic name.
- 100,000 articles with sorted or sawtooth scores, with 1,800-byte ids, with a million exclusions, or with a live blog whose 2,000 updates each correct all the earlier ones. The slowest took 2.4 s.
- 300,000 drawn pages with terms, searched for what an editor wouldn't expect, with no model of the rules. That found cases 10 and 11.

### For the owner to decide
Each of these follows NOTES.md or a ticket, or isn't covered by either, but could hurt a news desk. Cases 7, 8, 12 and 13 start from the same page as those above, with a pinned to lead. In cases 10 and 11 the slots are lead, side and box, each topic may have one slot, side takes only uae, and box takes only sport that's at most an hour old.

7. **Retracting or excluding the latest correction pins an older one in its place** (NOTES.md, question 1). a2 (2 hours old) and a3 (an hour old) correct a, so a3 leads. The publisher then retracts a3, or an editor excludes it. Lead is now a2, pinned, with no conflict. So withdrawing the version that's on the page brings back one that it had replaced. Should the pin be a conflict?
8. **A blank pin can put any article in the lead, and push out a real pin.** Go's `strings.Split("", ",")` gives `[""]`, so a caller that splits an empty field has every article "correct" the empty id. That does no harm until a pin's article is left blank too. Put such a pin of lead before a's, make b and c an hour old, and add z (0, new). Lead is z, pinned, the blank pin is listed as passed, and a's pin is a conflict with `slot_taken`. Without the `[""]`, the blank pin is the conflict and a leads. Should a pin of the empty id never pass?
9. **A request that goes through JSON loses its limits, with no error.** `json.Marshal` writes any `Limit` as `{}`, which reads back as no limit, while the rest of the request survives. With `AtMost(1)` and three articles from one publisher, that publisher has one slot before the round trip and both after it. This would catch a service that stores, queues or replays its requests. Should a `Limit` survive that, or refuse it?
10. **Marking a slot flexible can cost it an article that meets its terms.** The articles are p (60, egypt, politics), q (50, egypt, business) and u (40, uae, sport, 2 hours old). If side isn't flexible, it's u. If it is, it's q, unmet, and u is omitted with only `no_slot`. That follows from releasing all at once, which is settled. But the comment on `Flexible` says that it only opens a slot that "would otherwise be left empty", and README.md says much the same under "Where the proofs stop". Should those words change, or the rule?
11. **The sport box can still be empty because sport used up its limit higher on the page,** which kept places were meant to stop. Each region may have one slot too. The articles are s (90, egypt, sport, 2 hours old) and t (40, uae, sport). Lead is s, side and box are both empty, and t, which either would accept, is omitted with only `topic_limit`, naming lead. This also follows from the settled rules, and can happen when the day's one UAE story is also its one fresh sport story.
12. **A correction that's fetched twice may not get the pin.** a2 comes first with no `Corrects`, and then again, naming a, as when a feed adds the link later. The second copy is set aside, so it bars a but can't take the pin. Lead is b, side is c, and the pin is a conflict "corrected by a2", though a2 is omitted with only `page_full`. With the copies in the other order, a2 leads. Should the copy that stands get the pin?
13. **An editor can't undo a mistaken notice.** x, from another publisher, retracts a by mistake. Its publisher retracts x, and an editor excludes x too. a is still off the page, and its pin is a conflict, until the caller takes x out of the input. Should a notice that's retracted or excluded still count?
14. **One article in the wrong encoding still costs the whole page, and the error doesn't say which.** The refusal is settled. But for a topic in Windows-1256, the message is just `"\xd1\xed\xc7\xd6\xc9" isn't valid UTF-8`, with no position, id or field to find the feed by. Should it name them?
