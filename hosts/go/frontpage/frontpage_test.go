package frontpage

import (
	"errors"
	"math"
	"reflect"
	"testing"
	"time"
)

// story returns a new article that shares no tag with any other.
func story(id string, score float64) Article {
	return Article{ID: id, Event: id, Publisher: id, Region: id, Topic: id, Score: score}
}

func mustSelect(t testing.TB, request Request) Page {
	t.Helper()
	page, err := Select(request)
	if err != nil {
		t.Fatal(err)
	}
	return page
}

func expectEqual(t *testing.T, got, want any) {
	t.Helper()
	if !reflect.DeepEqual(got, want) {
		t.Errorf("\n got %+v\nwant %+v", got, want)
	}
}

func expectRefusal(t *testing.T, request Request, message string) {
	t.Helper()
	page, err := Select(request)
	expectEqual(t, page, Page{})
	if !errors.Is(err, ErrInvalidRequest) || err.Error() != "frontpage: invalid request: "+message {
		t.Errorf("got %v, want %s", err, message)
	}
}

// These examples each take a part of the answer. TestThePageIsTheModels reaches every Kind and Fault.
func TestBarsLimitsAndRefusedPinsCrossOver(t *testing.T) {
	request := Request{
		Articles: []Article{
			story("wrong", 99),
			story("false", 98),
			story("dull", 97),
			{ID: "قمة", Event: "summit", Publisher: "وام", Region: "gulf", Topic: "politics", Score: 8},
			{ID: "echo", Event: "summit", Publisher: "وام", Region: "gulf", Topic: "sport", Score: 7},
			{ID: "fix", Event: "fix", Publisher: "p", Region: "gulf", Topic: "oil", Score: 24,
				Age: 12 * time.Hour, Corrects: []string{"wrong"}},
			{ID: "sorry", Event: "sorry", Publisher: "p", Region: "gulf", Topic: "oil", Score: 5,
				Retracts: []string{"absent", "false"}},
		},
		Slots:      []string{"lead", "side"},
		HalfLife:   6 * time.Hour,
		Publishers: AtMost(5).Except("وام", 1),
		Regions:    AtMost(2),
		Topics:     Limit{}.Except("oil", 1),
		Pins: []Pin{
			{"قمة", "side"}, {"قمة", "lead"}, {"fix", "side"}, {"gone", "lead"}, {"fix", "banner"},
		},
		Exclusions: []string{"dull"},
	}

	lead := Placement{Slot: "lead", Article: "fix", Strength: 6}
	side := Placement{Slot: "side", Article: "قمة", Strength: 8, Pinned: true}
	expectEqual(t, mustSelect(t, request), Page{
		Placements: []Placement{lead, side},
		Omissions: []Omission{
			{"wrong", 99, []Reason{{Kind: Corrected, Notice: "fix"}}},
			{"false", 98, []Reason{{Kind: Retracted, Notice: "sorry"}}},
			{"dull", 97, []Reason{{Kind: Excluded}}},
			{"echo", 7, []Reason{
				{Kind: SameEvent, Rivals: []Placement{side}},
				{Kind: PublisherLimit, Rivals: []Placement{side}},
			}},
			{"sorry", 5, []Reason{
				{Kind: RegionLimit, Rivals: []Placement{lead, side}},
				{Kind: TopicLimit, Rivals: []Placement{lead}},
				{Kind: PageFull},
			}},
		},
		Conflicts: []Conflict{
			{Index: 1, Pin: request.Pins[1], Reasons: []Reason{{Kind: PinnedElsewhere, Rivals: []Placement{side}}}},
			{Index: 2, Pin: request.Pins[2], Reasons: []Reason{{Kind: SlotTaken, Rivals: []Placement{side}}}},
			{Index: 3, Pin: request.Pins[3], Reasons: []Reason{{Kind: UnknownArticle}}},
			{Index: 4, Pin: request.Pins[4], Reasons: []Reason{{Kind: UnknownSlot}}},
		},
	})
}

func TestALackOfASlotAndAPinOfAFaultyArticleCrossOver(t *testing.T) {
	request := Request{
		Articles: []Article{story("a", 9), story("bad", -1)},
		Slots:    []string{"box"},
		Terms:    map[string]Terms{"box": {TakesTopics: []string{"sport"}}},
		HalfLife: time.Hour,
		Pins:     []Pin{{"bad", "box"}},
	}
	expectEqual(t, mustSelect(t, request), Page{
		EmptySlots: []string{"box"},
		Omissions:  []Omission{{"a", 9, []Reason{{Kind: NoSlot}}}},
		Conflicts:  []Conflict{{Index: 0, Pin: request.Pins[0], Reasons: []Reason{{Kind: ArticleSetAside}}}},
		SetAside:   []SetAside{{1, "bad", []Fault{BadScore}}},
	})
}

func TestAPassedPinCrossesOver(t *testing.T) {
	correction := story("a", 5)
	correction.ID, correction.Corrects = "a2", []string{"a"}
	request := Request{
		Articles: []Article{story("a", 90), story("b", 80), story("c", 70), correction},
		Slots:    []string{"lead", "side"},
		HalfLife: 6 * time.Hour,
		Pins:     []Pin{{"gone", "side"}, {"a", "lead"}},
	}

	lead := Placement{"lead", "a2", 5, true}
	expectEqual(t, mustSelect(t, request), Page{
		Placements: []Placement{lead, {"side", "b", 80, false}},
		Omissions: []Omission{
			{"a", 90, []Reason{{Kind: Corrected, Notice: "a2"}, {Kind: SameEvent, Rivals: []Placement{lead}}}},
			{"c", 70, []Reason{{Kind: PageFull}}},
		},
		PassedPins: []PassedPin{{1, request.Pins[1], "a2"}},
		Conflicts:  []Conflict{{Index: 0, Pin: request.Pins[0], Reasons: []Reason{{Kind: UnknownArticle}}}},
	})
}

func TestAPinThatStoppedAtACorrectionCrossesOver(t *testing.T) {
	correction := story("a2", 5)
	correction.Publisher, correction.Corrects = "b", []string{"a"}
	request := Request{
		Articles:   []Article{story("b", 80), story("c", 70), correction},
		Slots:      []string{"lead", "side"},
		HalfLife:   6 * time.Hour,
		Publishers: AtMost(1),
		Pins:       []Pin{{"b", "side"}, {"a", "lead"}},
	}

	page, side := mustSelect(t, request), Placement{"side", "b", 80, true}
	expectEqual(t, page.Placements, []Placement{{"lead", "c", 70, false}, side})
	expectEqual(t, page.Conflicts, []Conflict{{
		Index:       1,
		Pin:         request.Pins[1],
		Reasons:     []Reason{{Kind: UnknownArticle}},
		StoppedAt:   "a2",
		StopReasons: []Reason{{Kind: PublisherLimit, Rivals: []Placement{side}}},
	}})
}

func TestEmptyPages(t *testing.T) {
	expectEqual(t, mustSelect(t, Request{HalfLife: time.Hour}), Page{})
	expectEqual(t, mustSelect(t, Request{HalfLife: time.Hour, Slots: []string{"lead"}}),
		Page{EmptySlots: []string{"lead"}})
}

func TestLimits(t *testing.T) {
	placed := func(limit Limit) int {
		articles := []Article{{ID: "a", Event: "a", Publisher: "p"}, {ID: "b", Event: "b", Publisher: "p"}}
		request := Request{Articles: articles, Slots: []string{"1", "2"}, HalfLife: 1e9, Publishers: limit}
		return len(mustSelect(t, request).Placements)
	}
	expectEqual(t, placed(Limit{}), 2)
	expectEqual(t, placed(AtMost(math.MaxInt)), 2)
	expectEqual(t, placed(AtMost(0)), 0)

	base := AtMost(0).Except("p", 1)
	expectEqual(t, placed(base.Except("p", 2)), 2)
	expectEqual(t, placed(base.Except("other", 2)), 1)
	expectEqual(t, placed(base.Except("p", -1).Except("other", 2).Except("p", 0)), 0)
	expectEqual(t, placed(base), 1)
}

func TestInvalidRequests(t *testing.T) {
	for message, spoil := range map[string]func(*Request){
		"slots[1] has the name of an earlier slot": func(r *Request) { r.Slots[1] = "lead" },
		`"\xff" isn't valid UTF-8`:                 func(r *Request) { r.Articles[0].Topic = "\xff" },
		"a limit of -1 slots is negative":          func(r *Request) { r.Regions = AtMost(-1) },
		"a limit of -2 slots is negative":          func(r *Request) { r.Topics = Limit{}.Except("a", -2) },

		"the half-life is 0s, and has to be at least a microsecond": func(r *Request) { r.HalfLife = 0 },
	} {
		request := Request{
			Articles: []Article{story("a", 1), story("b", 2)},
			Slots:    []string{"lead", "side"},
			HalfLife: time.Hour,
		}
		spoil(&request)
		expectRefusal(t, request, message)
	}
}

// Callers key their translations by a Fault's text, so it's written out here.
func TestEachFaultCrossesOver(t *testing.T) {
	for fault, spoil := range map[Fault]func(*Article){
		"no_id":        func(a *Article) { a.ID = "" },
		"no_event":     func(a *Article) { a.Event = "" },
		"no_publisher": func(a *Article) { a.Publisher = "" },
		"bad_score":    func(a *Article) { a.Score = math.NaN() },
		"postdated":    func(a *Article) { a.Age = -25 * time.Hour },
		"repeated_id":  func(a *Article) { a.ID = "a" },
	} {
		bad := story("b", 9)
		bad.Retracts = []string{"c"}
		spoil(&bad)
		page := mustSelect(t, Request{
			Articles: []Article{story("a", 1), bad, story("c", 2)},
			Slots:    []string{"lead", "side"},
			HalfLife: time.Hour,
		})
		expectEqual(t, page, Page{
			Placements: []Placement{{"lead", "a", 1, false}},
			EmptySlots: []string{"side"},
			Omissions:  []Omission{{"c", 2, []Reason{{Kind: Retracted, Notice: bad.ID}}}},
			SetAside:   []SetAside{{1, bad.ID, []Fault{fault}}},
		})
	}
}
