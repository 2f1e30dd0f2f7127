package frontpage

import (
	"math"
	"testing"
	"time"
)

func about(topic, id string, score float64) Article {
	article := story(id, score)
	article.Topic = topic
	return article
}

func leadSideAndBox(terms map[string]Terms, articles ...Article) Request {
	return Request{Articles: articles, Slots: []string{"lead", "side", "box"}, Terms: terms, HalfLife: 6 * time.Hour}
}

func TestAKeptPlaceNamesTheArticlesThatItsSlotsEndedUpHolding(t *testing.T) {
	x, u, s := about("sport", "x", 90), about("business", "u", 50), about("sport", "s", 40)
	x.Region, u.Region, s.Region = "uae", "uae", "egypt"

	// A tag that's listed twice is still exactly one.
	terms := map[string]Terms{"side": {TakesRegions: []string{"uae"}}, "box": {TakesTopics: []string{"sport", "sport"}}}
	request := leadSideAndBox(terms, x, u, s, about("politics", "w", 30))
	request.Regions, request.Topics = AtMost(1), AtMost(1)

	side, box := Placement{"side", "u", 50, false}, Placement{"box", "s", 40, false}
	expectEqual(t, mustSelect(t, request), Page{
		Placements: []Placement{{"lead", "w", 30, false}, side, box},
		Omissions:  []Omission{{"x", 90, []Reason{{Kind: PlaceKept, Rivals: []Placement{side, box}}}}},
	})
}

func TestAFlexibleSlotIsUnmetAndBadTermsAreRefused(t *testing.T) {
	box := Terms{TakesTopics: []string{"culture"}, Flexible: true}
	p := about("politics", "p", 50)
	p.Retracts = []string{"d"}
	request := leadSideAndBox(map[string]Terms{"box": box},
		about("culture", "c", 90), about("culture", "d", 80), p, about("politics", "q", 40))
	expectEqual(t, mustSelect(t, request), Page{
		Placements: []Placement{{"lead", "c", 90, false}, {"side", "p", 50, false}, {"box", "q", 40, false}},
		UnmetSlots: []string{"box"},
		Omissions:  []Omission{{"d", 80, []Reason{{Kind: Retracted, Notice: "p"}}}},
	})

	request.Terms = map[string]Terms{"box": box, "footer": {}, "strip": {}, "ticker": {}}
	for range 20 { // Go visits a map in a different order each time.
		expectRefusal(t, request, `there are terms for "footer", but no slot has that name`)
	}

	for _, box.GreatestAge = range []time.Duration{-time.Hour, -1, math.MinInt64} {
		request.Terms = map[string]Terms{"box": box}
		expectRefusal(t, request, `the greatest age for "box" is `+box.GreatestAge.String()+", which is negative")
	}
}

func TestExtremeGreatestAges(t *testing.T) {
	for _, c := range []struct {
		greatest, age time.Duration
		accepted      bool
	}{
		{0, math.MaxInt64, true},
		{1, -24 * time.Hour, true},
		{1, 0, true},
		{1, time.Microsecond, false},
		{time.Hour, time.Hour + time.Microsecond - 1, true},
		{time.Hour, time.Hour + time.Microsecond, false},
		{math.MaxInt64, math.MaxInt64, true},
	} {
		article := story("a", 1)
		article.Age = c.age
		page := mustSelect(t, leadSideAndBox(map[string]Terms{"lead": {GreatestAge: c.greatest}}, article))
		if accepted := page.Placements[0].Slot == "lead"; accepted != c.accepted {
			t.Errorf("%+v: got %v", c, accepted)
		}
	}
}
