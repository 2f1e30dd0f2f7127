package frontpage

// Values at the ends of their ranges, which the drawn requests don't reach.

import (
	"math"
	"testing"
	"time"
)

func TestExtremeScoresAndTimes(t *testing.T) {
	const longest = time.Duration(math.MaxInt64)
	for _, c := range []struct {
		score         float64
		age, halfLife time.Duration
		want          float64
	}{
		{8, 3 * time.Microsecond, time.Microsecond, 1},
		{8, time.Microsecond - 1, time.Microsecond, 8},
		{8, longest, longest, 4},
		{8, longest, time.Microsecond, 0},
		{8, -24 * time.Hour, time.Microsecond, 8},
		{8, -24*time.Hour - (time.Microsecond - 1), time.Microsecond, 8},
		{math.MaxFloat64, 0, time.Hour, math.MaxFloat64},
		{math.MaxFloat64, longest, time.Microsecond, 0},
		{math.SmallestNonzeroFloat64, 0, time.Hour, math.SmallestNonzeroFloat64},
	} {
		article := story("a", c.score)
		article.Age = c.age
		page := mustSelect(t, Request{Articles: []Article{article}, Slots: []string{"lead"}, HalfLife: c.halfLife})
		expectEqual(t, page.Placements, []Placement{{Slot: "lead", Article: "a", Strength: c.want}})
	}
}

func TestScoresStillCountWhenStrengthsAreTooSmallForAFloat(t *testing.T) {
	const twelveDays = 12 * 24 * time.Hour
	undated := time.Since(time.Time{})
	for _, c := range []struct {
		weakScore          float64
		weakAge, strongAge time.Duration
	}{
		{1, twelveDays, twelveDays},
		{1, twelveDays, twelveDays + time.Second},
		{1, undated, undated},
		{0, time.Hour, twelveDays},
	} {
		weak, strong := story("a", c.weakScore), story("b", 99)
		weak.Age, strong.Age = c.weakAge, c.strongAge
		page := mustSelect(t, Request{Articles: []Article{weak, strong}, Slots: []string{"lead"}, HalfLife: 15 * time.Minute})
		expectEqual(t, page.Placements, []Placement{{Slot: "lead", Article: "b"}})
	}
}

func TestNegativeZeroTiesWithZero(t *testing.T) {
	articles := []Article{story("c", math.Copysign(0, -1)), story("b", 0), story("a", math.Copysign(0, -1))}
	page := mustSelect(t, Request{Articles: articles, Slots: []string{"1", "2", "3"}, HalfLife: time.Hour})
	expectEqual(t, page.Placements, []Placement{{"1", "a", 0, false}, {"2", "b", 0, false}, {"3", "c", 0, false}})
}

func TestBadScoresAreSetAsideAndNotMended(t *testing.T) {
	for _, score := range []float64{-math.SmallestNonzeroFloat64, math.Inf(1), math.Inf(-1)} {
		page := mustSelect(t, Request{Articles: []Article{story("a", score)}, HalfLife: time.Hour})
		expectEqual(t, page, Page{SetAside: []SetAside{{0, "a", []Fault{BadScore}}}})
	}
}

func TestAnArticleMoreThanADayAheadIsSetAside(t *testing.T) {
	for _, age := range []time.Duration{-24*time.Hour - time.Microsecond, math.MinInt64} {
		article := story("a", 8)
		article.Age = age
		page := mustSelect(t, Request{Articles: []Article{article}, Slots: []string{"lead"}, HalfLife: time.Microsecond})
		expectEqual(t, page, Page{EmptySlots: []string{"lead"}, SetAside: []SetAside{{0, "a", []Fault{Postdated}}}})
	}
}

func TestBadHalfLivesAreRefusedAndNotMended(t *testing.T) {
	for _, halfLife := range []time.Duration{time.Microsecond - 1, -time.Hour} {
		expectRefusal(t, Request{HalfLife: halfLife},
			"the half-life is "+halfLife.String()+", and has to be at least a microsecond")
	}
}

func TestEveryTextIsCheckedForUTF8(t *testing.T) {
	const cut = "قم\xd8" // The last letter has lost its second byte.
	for field, spoil := range map[string]func(*Request){
		"ID":             func(r *Request) { r.Articles[0].ID = cut },
		"Event":          func(r *Request) { r.Articles[0].Event = cut },
		"Publisher":      func(r *Request) { r.Articles[0].Publisher = cut },
		"Region":         func(r *Request) { r.Articles[0].Region = cut },
		"Topic":          func(r *Request) { r.Articles[0].Topic = cut },
		"Corrects":       func(r *Request) { r.Articles[0].Corrects = []string{"b", cut} },
		"Retracts":       func(r *Request) { r.Articles[0].Retracts = []string{"b", cut} },
		"Slots":          func(r *Request) { r.Slots = []string{"lead", cut} },
		"Publishers":     func(r *Request) { r.Publishers = Limit{}.Except(cut, 1) },
		"Regions":        func(r *Request) { r.Regions = Limit{}.Except(cut, 1) },
		"Topics":         func(r *Request) { r.Topics = Limit{}.Except(cut, 1) },
		"TermsSlot":      func(r *Request) { r.Terms = map[string]Terms{cut: {}} },
		"TakesRegions":   func(r *Request) { r.Terms = map[string]Terms{"lead": {TakesRegions: []string{"b", cut}}} },
		"RefusesRegions": func(r *Request) { r.Terms = map[string]Terms{"lead": {RefusesRegions: []string{"b", cut}}} },
		"TakesTopics":    func(r *Request) { r.Terms = map[string]Terms{"lead": {TakesTopics: []string{"b", cut}}} },
		"RefusesTopics":  func(r *Request) { r.Terms = map[string]Terms{"lead": {RefusesTopics: []string{"b", cut}}} },
		"PinArticle":     func(r *Request) { r.Pins = []Pin{{cut, "lead"}} },
		"PinSlot":        func(r *Request) { r.Pins = []Pin{{"a", cut}} },
		"Exclusions":     func(r *Request) { r.Exclusions = []string{"b", cut} },
	} {
		t.Run(field, func(t *testing.T) {
			request := Request{Articles: []Article{story("a", 1)}, HalfLife: time.Hour}
			spoil(&request)
			expectRefusal(t, request, `"قم\xd8" isn't valid UTF-8`)

			request.Articles[0].Score = -1 // Being set aside doesn't excuse an article's text.
			expectRefusal(t, request, `"قم\xd8" isn't valid UTF-8`)
		})
	}
}

func TestASlotsNameMayBeEmpty(t *testing.T) {
	page := mustSelect(t, Request{
		Articles: []Article{story("a", 1)},
		Slots:    []string{"lead", ""},
		HalfLife: time.Hour,
		Pins:     []Pin{{"a", ""}},
	})
	expectEqual(t, page, Page{Placements: []Placement{{"", "a", 1, true}}, EmptySlots: []string{"lead"}})
}

func TestAPinOfTheEmptyIDIsAConflictEvenIfAnArticleCorrectsThatID(t *testing.T) {
	article, pin := story("a", 1), Pin{"", "lead"}
	for _, article.Corrects = range [][]string{nil, {""}} {
		page := mustSelect(t, Request{Articles: []Article{article}, Slots: []string{"lead"}, HalfLife: time.Hour, Pins: []Pin{pin}})
		expectEqual(t, page, Page{
			Placements: []Placement{{"lead", "a", 1, false}},
			Conflicts:  []Conflict{{Index: 0, Pin: pin, Reasons: []Reason{{Kind: UnknownArticle}}}},
		})
	}
}
