# Reviews

## 2027-01-07, of 5bec1d7
**No bug was found.** There are six cases below for the owner to decide.

### What was tried
All of it went through the Go package and a release build, from a caller that isn't committed.
- 400,000 drawn requests, with faulty articles, notices, pins, terms, limits, many ties and odd text. Every field of each answer matched a second model, written for this review. 55,430 pins passed in them, and 7,649 omissions had `place_kept`.
- 400,000 strengths, over a wide range of scores, ages and half-lives. All were in the right order, and those above 1e-300 were right to 15 digits. The ends of each range were tried too.
- 5,000 goroutines sharing one request, 12,000 calls from threads that then end, and 200,000 calls in a row. The shared request always got the same answer, and memory held steady. Go's race detector and its strict cgo checks found nothing.
- 100,000 articles and 100 slots, with all the articles tied, of one event, of one id, or correcting one pinned id. Each took under a second. 1,000 stale pins took 2.3 s, 100 releases one by one 3.3 s, and a million articles 4.1 s.
- The README's commands and first example, and the package copied into another module.

### For the owner to decide
Each of these does what NOTES.md says, but could hurt a news desk. The slots are lead and side, and the half-life is 6 hours. The articles are a (90, 3 hours old), b (80) and c (70), each with its own event and publisher, and a is pinned to lead. a2, a3 and a4 have a's event and publisher, and score 5 unless a case says otherwise.

1. **Any publisher can take a pinned slot by naming its article in `Corrects`.** Add a2 (60, an hour old), which corrects a, and x (0, new), from another publisher and about another event, which also names a. Lead is x, marked as pinned, and there's no conflict. Neither a nor a2 is on the page. So one wrong id in a feed puts an article that no editor chose in the lead, whatever the lead's terms. Should a pin pass only to a correction from the same publisher, or about the same event?
2. **A pin can pass to an outdated correction when the latest is in the input** (NOTES.md, questions 1 and 2). a2 (2 hours old) and a3 (an hour old) correct a, and a4 (new) corrects only a3. Lead is a2, the oldest of the three, and a4 is omitted with `same_event`. It's reported as an ordinary passed pin. Lead is also a2 if there's no a4, and a3 is set aside for having no event. Should the pin go to a4, or be a conflict, and not fall back on a2?
3. **Of two corrections that are dated ahead, the earlier may get the pin.** A feed that labels Dubai time as UTC is 4 hours ahead. It gives a2 an age of −2 hours, and the later a3 an age of −3 hours, and both correct a. Lead is a2, since both count as new and its id sorts first. With ids that count up, the later fix is hidden for as long as both are dated ahead. Should their dates decide?
4. **A story that's corrected twice can still drop off the page** (question 2). a2 corrects a, and a3 corrects only a2. Lead is b, side is c, and the pin is a conflict, as corrected by a2.
5. **A conflict can give an editor the wrong idea** (question 3). a has left the feed, and a2 corrects it. Each publisher may have one slot, and an earlier pin puts b, here from a's publisher, in side. The pin's only reason is "no article has that ID", though it was the limit that stopped it.
6. **A story that's excluded or retracted can lead, as its correction.** There's no pin, an editor excludes a, and a2 (95) corrects it. Lead is a2. It's the same if a is retracted instead. Should that bar its corrections too?
