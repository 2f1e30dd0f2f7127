# frontpage

This library fills a news front page from scored articles, so that no one event, publisher, region or topic takes it over. You give it the articles, the page's slots and your editors' choices. It tells you which article goes in each slot, and why each of the others was left off. Fetching, scoring and display stay with your service.

The rules are written in Stet, whose compiler proves most of them, and you call them through a Go package.

## Filling a page from Go
You need Stet, Go 1.22 or later, and a C compiler for cgo. First build the library:

    stet release frontpage.stet --lib c -o hosts/go/frontpage/lib

Then save this program as hosts/go/first/main.go, and run `go run ./first` in hosts/go.

```go
package main

import (
	"fmt"
	"log"
	"time"

	"newsdesk/frontpage"
)

func main() {
	page, err := frontpage.Select(frontpage.Request{
		Articles: []frontpage.Article{
			{ID: "a", Event: "summit", Publisher: "wam", Score: 90, Age: 6 * time.Hour},
			{ID: "b", Event: "summit", Publisher: "bayan", Score: 70},
			{ID: "c", Event: "final", Publisher: "ahram", Score: 20},
			{ID: "d", Publisher: "nahar", Score: 99},
		},
		Slots:      []string{"lead", "side"}, // The most prominent comes first.
		HalfLife:   6 * time.Hour,
		Publishers: frontpage.AtMost(1).Except("wam", 2),
		Pins:       []frontpage.Pin{{Article: "c", Slot: "side"}}, // An editor chose this.
	})
	if err != nil {
		log.Fatal(err)
	}
	for _, placed := range page.Placements {
		fmt.Println(placed.Article, "is in", placed.Slot)
	}
	for _, omission := range page.Omissions {
		fmt.Println(omission.Article, "is left off:", omission.Reasons[0])
	}
	for _, faulty := range page.SetAside {
		fmt.Println(faulty.Article, "is set aside:", faulty.Faults)
	}
}
```

Article a is six hours old, so its score counts for half, and b covers the summit instead. The program prints:

```text
b is in lead
c is in side
a is left off: its event is already covered (b in lead)
d is set aside: [no_event]
```

`go run ./demo` fills a larger page. To use the library in a service, copy hosts/go/frontpage, with its built lib/, into the service's module. Any number of goroutines may call `Select` at once.

## How a page is chosen
1. **Faulty articles are set aside.** An article is faulty if it lacks an id, an event or a publisher, if its score is negative or isn't finite, or if it's dated more than 24 hours ahead. So is one that repeats the id of an earlier sound article. These are listed in `SetAside`, and every other article *stands*.
2. **Withdrawn articles are barred.** A *notice* is an article whose `Corrects` or `Retracts` lists some ids. It *bars* those articles from the page, even if it's set aside itself. The editors' `Exclusions` bar articles too.
3. **Pins are placed, in the order given.** A *pin* is an editor's choice of an article for a slot. It's refused, and listed in `Conflicts`, if its article doesn't stand or is barred, if its slot is unknown or taken, or if it would repeat an event or go over a limit. The *limits* in `Publishers`, `Regions` and `Topics` say how many slots each may have, and one that you leave out allows any number.
4. **The other articles are ranked.** An article's *strength* is its score, halved for each `HalfLife` of its age. One that's dated ahead counts as new. A tie goes to the newer article, and then to the id that sorts first.
5. **Each has a turn, strongest first.** It takes the most prominent free slot that's open to it, unless it's barred, its event is already on the page, or its publisher, region or topic is at its limit.

An article that gets no slot is listed in `Omissions`, with every reason that applied at its turn. Each reason has a stable `Kind`, which can key an Arabic message. Slots that nothing could fill are listed in `EmptySlots`. A stronger article is never moved aside to fit in more weak ones, so some other page might have filled more slots.

`Select` returns an error that wraps `ErrInvalidRequest` if two slots have one name, a limit is negative, the half-life is under a microsecond, or any text isn't UTF-8.

## Preparing the articles
- **Watch `SetAside` for a broken feed.** A faulty article isn't an error, and if every article is faulty the page is empty.
- **Have a notice name each publisher's copy of a wire story.** It bars only the ids that it names, so a copy that it leaves out may take the story's slot.
- **Untagged articles share a limit,** since an empty region or topic is a tag like any other. To exempt them, use `Except("", math.MaxInt)`.
- **Give a correction its original's event, and keep each version in the input while it's pinned.** The next section says why.
- **An article that's corrected in place mustn't name its own id** in `Corrects`, or it will bar itself. Pass just the new version, under the old id, since of two sound copies the first stands.

## When a pinned article is corrected
The pin takes a *step* to the newest correction that stands and is about the same event. If that one is corrected too, it takes another. It *stops* at an id that's retracted or excluded, or that has no such correction, and is then treated as a pin of that article.

If that correction can be placed, the pin *passes* to it and is listed in `PassedPins`. Otherwise the pin is a conflict, whose `StoppedAt` and `StopReasons` say which correction was kept out and why. A pin never falls back on an older correction. It's also a conflict if its steps lead round in a ring.

Following corrections has three limits:
- **A pin can't get past a correction that's missing or set aside,** unless a later one names the earlier version too.
- **If no article stands under the pinned id, a correction about any event can take the first step.** The original's event is then unknown, so one wrong id in a feed can put an unrelated article in the slot.
- **Where corrections fork, a pin follows only one branch.** If a2 and the later a3 both correct a, the pin goes to a3. It stays there even if a4, the latest of all, corrects a2.

## Saying what a slot is for
A slot may have *terms*, and then it *accepts* only the articles that meet them all. To give some, add this field to the request above:

```go
Terms: map[string]frontpage.Terms{
	"lead": {GreatestAge: 3 * time.Hour, RefusesTopics: []string{"sport"}, Flexible: true},
	"side": {TakesRegions: []string{"uae"}},
},
```

A slot that takes exactly one region, or one topic, is *reserved* for it, and the last places under that one's limit are *kept* for its free reserved slots. So if sport may have one slot and there's a sport box, a sport story can go only in the box. An article gets the reason `no_slot` if no free slot accepted it, and `place_kept` if kept places shut it out of all that did.

One round of turns is a *making* of the page. If a making leaves slots with terms empty, they're all *released* at once, and the page is made again from the pins, until no further slot is released. The answer comes from the last making. A released slot is no longer reserved, and if it's `Flexible` it accepts every article, even where one that meets its terms could now have filled it.

Neither terms nor kept places bind a pin. `UnmetSlots` lists each slot whose article doesn't meet its terms. Terms for a slot that doesn't exist, or a negative `GreatestAge`, make the request invalid.

## Storing a request as JSON
A `Request` goes through `encoding/json` under its fields' names, and each of its three limits has this form:

```json
{"Publishers": {"AtMost": 1, "Except": {"wam": 2}}, "Regions": {"Except": {"": 0}}, "Topics": {}}
```

Without `AtMost`, only the names in `Except` are limited. A limit that's left out, `null` or `{}` is no limit, and one in any other form is an error. The rest of a request is read in Go's usual way, so a misspelled `Publishers` is a limit that's left out, unless your decoder has `DisallowUnknownFields`.

## Time and memory
A call takes about 3 ms for 1,000 articles and 20 slots. For 100,000 articles and 100 slots it takes 0.6 s and 300 MB, or up to 2 s and 2 GB with limits near 100. Its time grows with articles × (slots + pins), and its memory with articles × limits. A thousand pins on a chain of 100,000 corrections take up to 2 s, and releasing 100 slots one by one takes 4 to 12 s. These were measured by hand, and no test checks them.

## What's proved
These rules are proved for every request to the Stet function `select`, which the Go package calls. Their exact wording is in src/promises.stet.

- **The page keeps its rules.** An event appears at most once, no publisher, region or topic is over its limit, and no article on the page is barred or set aside.
- **No article is lost.** Each is placed, omitted or set aside, exactly once. Just the faulty ones are set aside, each with exactly its faults.
- **No slot is wasted.** A slot is only empty if every omitted article that meets its terms would break the page's rules. For a flexible slot, that's every omitted article. No place is kept for a slot that ends up empty.
- **The ranking decides.** Each placed article that isn't pinned has the most prominent slot that was open to it at its turn, and the omissions are listed strongest first.
- **Terms are kept.** A slot's article meets its terms unless it's pinned or the slot is flexible, and just the slots whose terms aren't met are listed as unmet.
- **Omissions are explained.** Each has a reason, every reason is true, and none is left out. A slot that a reason blames holds a pin or an article that ranks higher, unless the reason is `place_kept`.
- **No pin is dropped in silence.** Each is in its slot, passed or a conflict, and just one of these. A pin is only a conflict if it couldn't be followed even on an empty page, or if it clashes with earlier pins that are followed.
- **Conflicts are explained.** Their reasons are true and complete, both for the pinned id and for any correction where the pin stopped. The list is shorter, as NOTES.md says, if the article or the slot is unknown, or the article is set aside or pinned elsewhere.
- **No pin goes astray.** A pin passes only to the correction where its steps stop, and never to another event if the pinned article stands. A pin of the empty id is always a conflict. An article is only marked as pinned if an editor pinned it, or an earlier version of it, to that slot.
- **A call ends without a panic,** given enough memory. It fails just when two slots have one name, or there are terms for a slot that doesn't exist.

The proofs rely on Stet's compiler, and on what its standard library says of itself, some of which is assumed. The Go package checks for the other invalid requests on each call.

## What's only tested
- **Nothing about the Go package is proved.** Its whole answer is compared with a slow model on 22,000 random requests. Other tests cover JSON, extreme values, concurrent calls, large requests, the order and wording of reasons, and that a call frees its memory (on Linux, to within 9 KB).
- **The proofs would allow any slot to be released.** So it's only tested that a reserved slot has a place kept for it, and a flexible slot keeps to its terms, until a making leaves it empty.
- **The claims about strength only repeat the code's formula.** It's tested that a strength halves with each half-life and is never NaN. The proofs about rank and turns assume that it's never NaN.
- **Each proof is about one request.** Tests compare two, to show that an article that's set aside changes the page only as a notice, that the order of sound articles doesn't matter, that terms move no pin, and that a pin which passes gives the page that a pin of its correction would.

## Working on the library
Start at `select` in frontpage.stet, which calls the modules in src/ in turn. NOTES.md has the rules that must always hold, and the finer ones that this page leaves out. `stet prove --thorough` checks the proofs, and `stet test --thorough --scripts` runs the Stet tests, the Go tests and the program above.
