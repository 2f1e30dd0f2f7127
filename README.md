# frontpage

Fills a news front page from scored articles, so that no one event, publisher, region or topic takes it over, and says why each other article was left off. It's a Stet library with a Go package. Fetching and display stay with the caller.

## Run it
You need Stet, Go 1.22 or later, and a C compiler for cgo.

    stet release frontpage.stet --lib c -o hosts/go/frontpage/lib
    cd hosts/go
    go run ./demo
    go test ./...

To use it in a service, copy hosts/go/frontpage, with its built lib/, into the service's module.

```go
page, err := frontpage.Select(frontpage.Request{
	Articles: []frontpage.Article{
		{ID: "a", Event: "summit", Publisher: "wam", Region: "gulf", Topic: "politics", Score: 90, Age: 6 * time.Hour},
		{ID: "b", Event: "summit", Publisher: "bayan", Region: "gulf", Topic: "politics", Score: 70},
		{ID: "c", Event: "final", Publisher: "ahram", Region: "egypt", Topic: "sport", Score: 20},
		{ID: "d", Publisher: "nahar", Score: 99},
	},
	Slots:      []string{"lead", "side"}, // Most prominent first.
	HalfLife:   6 * time.Hour,
	Publishers: frontpage.AtMost(1).Except("wam", 2), // Regions and Topics work the same way.
	Pins:       []frontpage.Pin{{Article: "c", Slot: "side"}},
})
if err != nil {
	log.Fatal(err)
}
fmt.Println(page.Placements) // [{lead b 70 false} {side c 20 true}]
fmt.Println(page.Omissions)  // [{a 45 [its event is already covered (b in lead) the page is full]}]
fmt.Println(page.Conflicts)  // []
fmt.Println(page.SetAside)   // [{3 d [no_event]}]
```

A limit that you leave out allows any number of slots. Each reason has a stable `Kind`, which can key an Arabic message, and names the notice or the placements that caused it. A faulty article isn't an error, so watch `SetAside` for a broken feed. If every article is faulty, the page is empty. Any number of goroutines may call `Select` at once.

When you prepare the articles:
- **Have a notice name each publisher's copy of a wire story.** It bars only the ids that it names, so a copy that it leaves out may take the story's slot.
- **Untagged articles share a limit,** since an empty region or topic is a tag like any other. To exempt them, use `Except("", math.MaxInt)`.
- **Give a correction its original's event, and keep each version in the input while it's pinned.** A pin can't follow a chain of corrections past one that's missing or set aside, unless a later one names the earlier version too.
- **An article that's corrected in place mustn't name its own id** in `Corrects`. It would bar itself, and the corrected text would never show. Pass just the new version, under the old id, since of two sound copies the first stands.

## When a pinned article is corrected
The pin moves a step at a time, to the newest correction that may take it, and is then treated as a pin of that one. If the correction where it *stops* can be placed, the pin *passes* to it. That correction takes the pin's slot whatever its score and the slot's terms, and is marked as pinned. `PassedPins` lists each such pin once, with its position and the correction's id, and it isn't a conflict.

- **Which corrections may take it.** Those that aren't set aside and are about the same event as the article that they correct, whatever their publisher. Any other still bars what it names.
- **Which is newest.** The one with the latest date, even among those that are dated ahead. On a tie, it's the one whose id sorts first. One that's barred isn't skipped.
- **Where it stops.** At an id that's retracted or excluded, or that no correction may take it from. A pin of the empty id never moves.
- **When it doesn't pass.** A pin keeps its place in the order of the pins. It's a conflict if the article where it stops is barred, would repeat an earlier pin's event or go over a limit, or if its slot doesn't exist or an earlier pin put another article there. So it is if its steps lead round in a ring. It never falls back on an older correction.
- **What the conflict says.** `Reasons` are about the id that the pin names. If the pin moved, `StoppedAt` is the correction where it stopped, and `StopReasons` are what a pin of that one would get in its place. Both are empty if the pin didn't move, or met a ring.

Two limits to know:
- **If no article stands under the pinned id, a correction about any event can take the pin.** When the original has left the feed or is set aside, its event is unknown, so one wrong id in a feed can still put an unrelated article in the slot. That only goes for the first step.
- **Where corrections fork, a pin follows only one branch.** If a2 and the later a3 both correct a, the pin goes to a3. It stays there even if a4, the latest of all, corrects a2.

## Saying what a slot is for
```go
request.Terms = map[string]frontpage.Terms{
	"lead": {GreatestAge: 3 * time.Hour, RefusesTopics: []string{"sport"}, Flexible: true},
	"side": {TakesRegions: []string{"uae"}},
	"box":  {TakesTopics: []string{"sport"}},
}
```

A slot *accepts* an article that meets all of its terms. An empty list, or an age of zero, sets no term. Exactly the greatest age is accepted, and an empty tag is a tag like any other.

- **Kept places.** A slot that takes exactly one region is *reserved* for it, and likewise for one topic. While a region or a topic has places left under its limit, but no more of them than it has free reserved slots, its articles may take only those slots. If an article's region and topic are both in that state, its slot must be reserved for both. Only places are kept, and not articles, so the day's one sport story may lead and leave the box empty if sport has places to spare.
- **A slot that nothing fills.** If any slots with terms are left empty, they're all *released*, and the page is made again from the pins, until no further slot is released. A released slot is reserved for nothing, and if it's `Flexible` it accepts every article. The whole answer comes from the last making.
- **Editors.** Neither terms nor kept places bind a pin. `UnmetSlots` lists each slot whose article doesn't meet the terms that you gave it.
- **Reasons.** If slots were free at an omitted article's turn, its last reason may be `no_slot`, when none of them accepted it, or `place_kept`, when kept places shut it out of all that did. `place_kept` names the slots that those places were kept for, with the articles that they ended up holding, which may be weaker.

## Storing a request as JSON
A `Request` goes through `encoding/json` under its fields' names, and each of its three limits has this form:

```json
{"Publishers": {"AtMost": 1, "Except": {"wam": 2}}, "Regions": {"Except": {"": 0}}, "Topics": {}}
```

- **Both fields are optional.** Without `AtMost`, only the names in `Except` are limited. A limit that's left out, `null` or `{}` is no limit.
- **Anything else in a limit is an error.** That covers a field that's misspelled or in another case, a field or a name that's given twice, a `null` inside the limit, and a number that isn't written as an integer or doesn't fit in an `int`. A name that isn't UTF-8 can be neither written nor read.
- **The rest of a request is read in Go's usual way,** which ignores unknown fields. So a misspelled `Publishers` is a limit that's left out, unless your decoder has `DisallowUnknownFields`.

## How it chooses
1. An article with any fault in the table below goes in `SetAside`, with its position, its id and all of its faults, and the page is made from the rest. It has no strength, takes no slot, and uses up no event or limit.
2. An article is barred if any article's `Corrects` or `Retracts` names it, even its own or those of one that's set aside, or if it's in the editors' `Exclusions`.
3. Pins are placed in the order given, and one whose article is corrected passes to the correction where it stops, if it can. Any other that would break a rule, names an unknown article or slot, or names only articles that were set aside, goes in `Conflicts`. A pin or an exclusion means the article that stands under its id.
4. An article's *strength* is its score, halved for each `HalfLife` of its age.
5. Strongest first, each article takes the most prominent free slot that accepts it and that no kept place shuts it out of, unless it's barred, its event is covered, or its publisher, region or topic is at its limit. So an event is represented by its strongest article that the rules let in.
6. The rest go in `Omissions`, strongest first, with all that stood in their way at their turn. Slots that nothing could fill are in `EmptySlots`.

| Fault | The article |
|-|-|
| `no_id`, `no_event`, `no_publisher` | has that field empty |
| `bad_score` | has a score that's negative, infinite or not a number |
| `postdated` | is dated more than 24 hours ahead. Up to exactly 24 hours ahead, it counts as new |
| `repeated_id` | has the id of an earlier article that wasn't set aside. So the first sound copy stands |

A stronger article is never moved aside to fit in more weak ones, so under tight limits or terms some other page might have filled more slots. NOTES.md has the finer rules.

`Select` returns an error that wraps `ErrInvalidRequest` for a repeated slot name, terms for a slot that doesn't exist, a negative limit or greatest age, a half-life under a microsecond, or text that isn't UTF-8, even in an article that would be set aside.

A call takes about 3 ms for 1,000 articles and 20 slots. For 100,000 articles and 100 slots it takes 0.6 s and 300 MB with limits of 3 to 25, and up to 2 s and 2 GB with limits near 100. With a pin on a chain of 100,000 corrections it takes 0.5 s, and with 1,000 such pins 1.8 s. Its time grows with articles × (slots + pins). Its memory grows with articles × limits, since a reason lists every placement that used up a limit.

With terms, the page may be made once more for each slot that has them. With terms on half of those 100 slots a call took 0.7 s. When all 100 were released one by one, it took 4 to 12 s.

## What's proved
These are proved for every request, of the Stet function `select` in frontpage.stet, which the Go package calls. Their exact wording is in src/promises.stet, which calls none of the code that it judges. "Where the proofs stop", below, has the gaps that they share.

Faulty articles:
- An article is set aside just when it has a fault. Those articles are listed in the order of the input, each with exactly its faults, in the table's order.
- An article that's set aside is never on the page.
- Each article in the input is placed, omitted or set aside, exactly once.

The page:
- An event appears at most once.
- No publisher, region or topic has more slots than its limit.
- No article is on the page if an editor excluded it, or if its correction or retraction is in the input, even in an article that's set aside.
- A slot is only empty if every omitted article that meets its terms would break one of those three rules. For a flexible slot, that's every omitted article.

Terms:
- A slot holds only an article that meets its terms, unless it's pinned there or the slot is flexible.
- Just the slots whose articles don't meet their terms are listed as unmet, once each and in page order.
- A slot that has terms is only left empty once it has been released, so no place is kept for an empty slot.
- Each placed article that isn't pinned is in the most prominent slot that was free at its turn, accepted it, and wasn't closed to it by a kept place.
- An omission has `page_full`, `no_slot` or `place_kept` just when that applied at its turn, and then it's the last reason. `place_kept` names just the slots that the places were kept for, once each and in page order.

Pins:
- Each pin is in its slot, listed once as passed, or reported once as a conflict, and just one of these. Both lists are in the order of the pins.
- A pin only passes to the correction where its steps stop, as described under "When a pinned article is corrected", however many steps that takes. That's the article that the answer names, and it's in the pin's slot and marked as pinned.
- A pin never passes to an article about another event than the pinned article's, if that article stands.
- A pin of the empty id is always a conflict, and names no correction.
- An article is only marked as pinned if a pin for its slot names it, or an id that it corrects, directly or through other corrections. That id isn't empty, retracted or excluded.
- A pin never gives way to a later pin or to an automatic choice. It's only a conflict if it couldn't be followed even on an empty page, or if it clashes with earlier pins that are in place or passed. A pin that stops at a correction is judged by that article.
- Each of a conflict's own reasons is true of the id that the pin names, and none is left out. The list is shorter, as NOTES.md says, if the article or the slot is unknown, or the article is set aside or pinned elsewhere.
- A conflict names a correction just when its pin stopped at one, and names that one. The reasons that come with it are true and complete, in the same way, of a pin of that correction to the same slot.

Omissions:
- An omission has at least one reason, and each is true. A slot that it blames holds a pin or an article that ranks higher, unless the reason is `place_kept`.
- No reason is left out. An omission lists any exclusion, the first retraction and the first correction. It also says if the pins and the articles that rank higher had covered its event or used up one of its limits.

Ranking:
- Each reported strength, pinned or not, comes from the article's own score and age, by one formula. A negative age counts as zero.
- Articles rank by strength, then the newer first, then by id. Those that aren't pinned have their turns in that order, and if there are no terms they fill the free slots from the top, with no gap. The omissions are in that order too.

Calls:
- It ends without a panic, given enough memory.
- It refuses a request just when two slots have one name, or there are terms for a slot that doesn't exist. The refusal points to one such slot or name. The Go package refuses a few more, which are listed below.

### Where the proofs stop
- They end at the Stet function. Nothing about the Go package is proved.
- The proofs would allow any slot to be released, even one that didn't need it. So it's only tested that a reserved slot really has a place kept for it, and that a flexible slot keeps to its terms until a making leaves it empty.
- It's only tested that a strength comes to score × 2^(−age ÷ half-life), and is never NaN. The claims just repeat the code's formula, since the prover can't follow `exp2`. The rules about rank, and about what happens at an article's turn, assume that no strength is NaN.
- The proofs rely on Stet's compiler, and on what its standard library says of itself, some of which is assumed and not proved.

## What's checked on each call
The Go package refuses a negative limit or greatest age, a half-life under a microsecond, and text that isn't UTF-8.

## What's only tested
- That a strength is a number from zero to the score, halves with each half-life, and never grows with age (src/ranking.tests).
- That strengths which are equal on paper tie, and that scores still count at any age (src/ranking.tests).
- That an article that's set aside changes the page only by what it corrects or retracts. The claims above are each about one request, so tests compare the page with the one that's made when such articles are blanked or removed (tests/model.tests).
- That where no article is faulty, the page doesn't change with the order of the articles, or when they all age by whole half-lives (tests/model.tests).
- That a slot is released only when a making leaves it empty. The Go model below makes the page again as often as the rule says, and compares the answers, also on 3,000 requests whose slots compete for a few articles.
- That a pin which passes gives the same answer as a pin of its correction would, and that one which stops at a correction gets that pin's reasons in the same order (tests/model.tests).
- That a request comes back from JSON with every limit and exception as it was, on 2,000 drawn requests, and that a limit which isn't in the form is an error (hosts/go/frontpage/json_test.go).
- That terms change no pin, passed or not, and no conflict, and that terms which ask for nothing change nothing (tests/model.tests).
- The order of the other reasons in a list, that none is repeated, and the wording of reasons and errors.
- That the Go package passes on the whole request and returns the whole page. Every field of its answer is compared with a slow model on 9,000 drawn requests, about half of them with faulty articles and about half with terms, on 5,000 more in which many articles correct a pinned id, and on 5,000 with chains, forks and rings of corrections (hosts/go/frontpage/model_test.go). Other tests try extreme values, concurrent calls, requests of 100,000 articles, and how Go's memory grows with each part of a request. test/hosts.sh runs them all.
- That a call frees its memory, even if it's refused. A process may hold at most 8 MB more after 1,000 calls than after 100, so a leak of under 9 KB a call would pass (hosts/go/leaks, on Linux only).

No test checks the times and sizes above. Those were measured by hand.
