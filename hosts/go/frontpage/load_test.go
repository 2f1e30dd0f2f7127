package frontpage

import (
	"fmt"
	"math/rand"
	"reflect"
	"runtime"
	"sync"
	"testing"
	"time"
)

// busyDay returns a request in which one event and one publisher have a large share of the articles.
func busyDay(seed int64, articles, slots int) Request {
	random := rand.New(rand.NewSource(seed))
	skewed := func(prefix string, kinds int) string {
		return fmt.Sprint(prefix, random.Intn(2)*random.Intn(kinds))
	}

	request := Request{
		HalfLife:   6 * time.Hour,
		Publishers: AtMost(3),
		Regions:    AtMost(slots / 4),
		Topics:     AtMost(slots / 4),
	}
	for i := range articles {
		article := Article{
			ID:        fmt.Sprint("article-", i),
			Event:     skewed("حدث-", articles/5),
			Publisher: skewed("ناشر-", 500),
			Region:    skewed("region-", 20),
			Topic:     skewed("topic-", 30),
			Score:     100 * random.Float64(),
			Age:       time.Duration(random.Intn(48*60)) * time.Minute,
		}
		if i%10 == 0 {
			article.Corrects = []string{fmt.Sprint("article-", random.Intn(articles))}
		}
		request.Articles = append(request.Articles, article)
	}
	for i := range slots {
		slot := fmt.Sprint("slot-", i)
		request.Slots = append(request.Slots, slot)
		if i%3 == 0 {
			request.Pins = append(request.Pins, Pin{fmt.Sprint("article-", random.Intn(articles)), slot})
		}
	}
	return request
}

func TestALargeRequestKeepsTheRules(t *testing.T) {
	request := busyDay(1, 100_000, 100)
	page := mustSelect(t, request)
	expectEqual(t, len(page.Placements), 100)
	expectEqual(t, len(page.Omissions), 99_900)

	byID, corrected := map[string]Article{}, map[string]bool{}
	for _, article := range request.Articles {
		byID[article.ID] = article
		for _, id := range article.Corrects {
			corrected[id] = true
		}
	}

	uses, pinned := map[string]int{}, 0
	for _, placed := range page.Placements {
		article := byID[placed.Article]
		limits := map[string]int{article.Event: 1, article.Publisher: 3, article.Region: 25, article.Topic: 25}
		for tag, allowed := range limits {
			if uses[tag]++; uses[tag] > allowed {
				t.Errorf("%s has more than %d slots", tag, allowed)
			}
		}
		if corrected[article.ID] {
			t.Errorf("%s is on the page, though it was corrected", article.ID)
		}
		if placed.Pinned {
			pinned++
		}
	}
	expectEqual(t, pinned+len(page.Conflicts), len(request.Pins))
}

func TestALargePageWhosePinsAllPass(t *testing.T) {
	request := Request{HalfLife: 6 * time.Hour}
	var want []PassedPin
	for i := range 100 {
		pin := Pin{fmt.Sprint("original-", i), fmt.Sprint("slot-", i)}
		request.Slots, request.Pins = append(request.Slots, pin.Slot), append(request.Pins, pin)
		want = append(want, PassedPin{i, pin, fmt.Sprint(99_900 + i)})
	}

	// Each original has a thousand corrections, and the later ones are newer.
	for i := range 100_000 {
		article := story(fmt.Sprint(i), 1)
		article.Age, article.Corrects = time.Duration(100_000-i)*time.Second, []string{request.Pins[i%100].Article}
		request.Articles = append(request.Articles, article)
	}

	page := mustSelect(t, request)
	expectEqual(t, page.PassedPins, want)
	expectEqual(t, len(page.Conflicts), 0)
}

func TestAPinFollowsALongChainOfCorrectionsUnlessItIsARing(t *testing.T) {
	request := Request{
		Articles: []Article{story("a", 90), story("b", 80), story("c", 70)},
		Slots:    []string{"lead", "side"},
		HalfLife: 6 * time.Hour,
		Pins:     []Pin{{"a", "lead"}},
	}
	last := "a"
	for i := range 100_000 {
		correction := story("a", 5)
		correction.ID, correction.Corrects = fmt.Sprint("a-", i), []string{last}
		request.Articles, last = append(request.Articles, correction), correction.ID
	}

	page := mustSelect(t, request)
	expectEqual(t, page.Placements, []Placement{{"lead", last, 5, true}, {"side", "b", 80, false}})
	expectEqual(t, page.PassedPins, []PassedPin{{0, request.Pins[0], last}})
	expectEqual(t, len(page.Conflicts), 0)

	request.Articles[3].Corrects = []string{"a", last}
	page = mustSelect(t, request)
	expectEqual(t, page.Placements, []Placement{{"lead", "b", 80, false}, {"side", "c", 70, false}})
	expectEqual(t, len(page.PassedPins), 0)
	expectEqual(t, page.Conflicts, []Conflict{{Pin: request.Pins[0], Reasons: []Reason{{Kind: Corrected, Notice: "a-0"}}}})
}

func TestALargeFeedThatIsFetchedTwiceGivesTheSamePage(t *testing.T) {
	request := busyDay(1, 50_000, 100)
	want := mustSelect(t, request)
	for i, article := range request.Articles {
		want.SetAside = append(want.SetAside, SetAside{50_000 + i, article.ID, []Fault{RepeatedID}})
	}

	request.Articles = append(request.Articles, request.Articles...)
	if !reflect.DeepEqual(mustSelect(t, request), want) {
		t.Error("the second copies weren't just set aside")
	}
}

// Each slot's one article is stronger than the next slot's, and nothing suits the first slot. So each
// release takes the next slot's article, and the page is made once for every slot.
func TestALargePageWhoseSlotsAreReleasedOneByOne(t *testing.T) {
	request := busyDay(1, 100_000, 100)
	request.Pins, request.Terms = nil, map[string]Terms{}
	for i, slot := range request.Slots {
		request.Terms[slot] = Terms{TakesTopics: []string{slot}, Flexible: true}
		if i > 0 {
			request.Articles = append(request.Articles, about(slot, slot, float64(1000-i)))
		}
	}

	page := mustSelect(t, request)
	expectEqual(t, page.UnmetSlots, request.Slots)

	// With every slot released, the terms make no other difference.
	request.Terms, page.UnmetSlots = nil, nil
	if !reflect.DeepEqual(page, mustSelect(t, request)) {
		t.Error("the page isn't the one that no terms give")
	}
}

// allocated returns how many bytes of Go's memory the work asks for. Unlike its time, that's the
// same on a slow machine.
func allocated(work func()) uint64 {
	var before, after runtime.MemStats
	runtime.ReadMemStats(&before)
	work()
	runtime.ReadMemStats(&after)
	return after.TotalAlloc - before.TotalAlloc
}

func TestThousandsOfPublishersMayEachHaveTheirOwnLimit(t *testing.T) {
	const publishers = 5_000
	limit := AtMost(0)
	bytes := allocated(func() {
		for i := range publishers {
			limit = limit.Except(fmt.Sprint(i), i%2)
		}
	})
	if bytes > 1_000*publishers {
		t.Errorf("each exception took %d bytes", bytes/publishers)
	}

	page := mustSelect(t, Request{
		Articles:   []Article{story("0", 4), story("1", 3), story("4998", 2), story("4999", 1)},
		Slots:      []string{"lead", "side"},
		HalfLife:   time.Hour,
		Publishers: limit,
	})
	expectEqual(t, page.Placements, []Placement{{"lead", "1", 3, false}, {"side", "4999", 1, false}})
}

func TestGoMemoryGrowsInStepWithEachPartOfARequest(t *testing.T) {
	for part, add := range map[string]func(r *Request, name string){
		"Articles":   func(r *Request, name string) { r.Articles = append(r.Articles, story(name, 1)) },
		"SetAside":   func(r *Request, name string) { r.Articles = append(r.Articles, story(name, -1)) },
		"Corrects":   func(r *Request, name string) { r.Articles[0].Corrects = append(r.Articles[0].Corrects, name) },
		"Retracts":   func(r *Request, name string) { r.Articles[0].Retracts = append(r.Articles[0].Retracts, name) },
		"Slots":      func(r *Request, name string) { r.Slots = append(r.Slots, name) },
		"Terms":      func(r *Request, name string) { r.Slots, r.Terms[name] = append(r.Slots, name), Terms{GreatestAge: 1} },
		"Publishers": func(r *Request, name string) { r.Publishers = r.Publishers.Except(name, 1) },
		"Regions":    func(r *Request, name string) { r.Regions = r.Regions.Except(name, 1) },
		"Topics":     func(r *Request, name string) { r.Topics = r.Topics.Except(name, 1) },
		"Pins":       func(r *Request, name string) { r.Pins = append(r.Pins, Pin{name, "slot-0"}) },
		"Exclusions": func(r *Request, name string) { r.Exclusions = append(r.Exclusions, name) },
	} {
		cost := func(size int) uint64 {
			request := busyDay(1, 10, 4)
			request.Terms = map[string]Terms{}
			return allocated(func() {
				for i := range size {
					add(&request, fmt.Sprint("added-", i))
				}
				mustSelect(t, request)
			})
		}

		// A cost that grew with the square of the size would be a hundred times as much.
		if small, large := cost(300), cost(3_000); large > 30*small {
			t.Errorf("ten times the %s took %d times the memory", part, large/small)
		}
	}
}

func TestGoroutinesDoNotDisturbEachOther(t *testing.T) {
	var group sync.WaitGroup
	for seed := range int64(16) {
		request := busyDay(seed/2, 300, 12)
		if seed%2 == 1 {
			request.Terms = map[string]Terms{"slot-1": {GreatestAge: 1, Flexible: true}, "slot-11": {TakesTopics: []string{"topic-0"}}}
		}
		want := mustSelect(t, request)
		invalid := request
		invalid.Slots = []string{"twice", "twice"}

		group.Add(1)
		go func() {
			defer group.Done()
			for range 30 {
				got, err := Select(request)
				expectEqual(t, err, nil)
				expectEqual(t, got, want)
				if _, err := Select(invalid); err == nil {
					t.Error("an invalid request was accepted")
				}
			}
		}()
	}
	group.Wait()
}

func BenchmarkSelect(b *testing.B) {
	for _, size := range [][2]int{{1_000, 20}, {10_000, 40}, {100_000, 100}} {
		b.Run(fmt.Sprintf("%d articles, %d slots", size[0], size[1]), func(b *testing.B) {
			request := busyDay(1, size[0], size[1])
			b.ResetTimer()
			for range b.N {
				mustSelect(b, request)
			}
		})
	}
}
