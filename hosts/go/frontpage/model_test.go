package frontpage

// The proofs stop at the library's edge, so these tests compare all that Select returns with a slow
// model. It's written from README.md and NOTES.md, and calls none of the package's code.

import (
	"cmp"
	"fmt"
	"maps"
	"math"
	"slices"
	"testing"
	"time"
)

type model struct {
	drawnRequest
	standing  []Article
	strengths map[string]float64
	page      map[string]Placement // By the slot's name.
	released  map[string]bool
}

func screen(articles []Article) (standing []Article, setAside []SetAside) {
	for i, a := range articles {
		var found []Fault
		for _, rule := range []struct {
			fault   Fault
			applies bool
		}{
			{NoID, a.ID == ""},
			{NoEvent, a.Event == ""},
			{NoPublisher, a.Publisher == ""},
			{BadScore, a.Score < 0 || math.IsInf(a.Score, 0) || math.IsNaN(a.Score)},
			{Postdated, a.Age < -24*time.Hour},
			{RepeatedID, slices.ContainsFunc(standing, hasID(a.ID))},
		} {
			if rule.applies {
				found = append(found, rule.fault)
			}
		}
		if found == nil {
			standing = append(standing, a)
		} else {
			setAside = append(setAside, SetAside{i, a.ID, found})
		}
	}
	return standing, setAside
}

func modelPage(request drawnRequest, strengths map[string]float64) (page Page) {
	m := model{drawnRequest: request, strengths: strengths, page: map[string]Placement{}, released: map[string]bool{}}
	m.standing, page.SetAside = screen(m.Articles)
	passed := map[int]bool{}
	for i, pin := range m.Pins {
		if id, ok := m.stop(pin.Article); ok && m.objections(Pin{id, pin.Slot}) == nil {
			m.page[pin.Slot], passed[i] = Placement{pin.Slot, id, strengths[id], true}, true
			page.PassedPins = append(page.PassedPins, PassedPin{i, pin, id})
		} else if m.objections(pin) == nil {
			m.page[pin.Slot] = Placement{pin.Slot, pin.Article, strengths[pin.Article], true}
		}
	}
	for i, pin := range m.Pins {
		if reasons := m.objections(pin); reasons != nil && !passed[i] {
			conflict := Conflict{Index: i, Pin: pin, Reasons: reasons}
			if id, ok := m.stop(pin.Article); ok {
				conflict.StoppedAt, conflict.StopReasons = id, m.objections(Pin{id, pin.Slot})
			}
			page.Conflicts = append(page.Conflicts, conflict)
		}
	}

	pinned := m.page
	for again := true; again; {
		m.page = maps.Clone(pinned)
		page.Omissions = m.fill()
		again = false
		for _, slot := range m.freeSlots() {
			if _, hasTerms := m.Terms[slot]; hasTerms && !m.released[slot] {
				m.released[slot], again = true, true
			}
		}
	}

	page.EmptySlots = m.freeSlots()
	for _, slot := range m.Slots {
		if placed, ok := m.page[slot]; ok {
			page.Placements = append(page.Placements, placed)
			if article, _ := first(m.standing, hasID(placed.Article)); !meets(article, m.Terms[slot]) {
				page.UnmetSlots = append(page.UnmetSlots, slot)
			}
		}
	}
	return page
}

// fill is one making of the page.
func (m model) fill() (omissions []Omission) {
	keptFor := map[int][]string{} // By the omission's position.
	for _, article := range m.strongestFirst() {
		if len(m.holding(idOf, article.ID)) > 0 {
			continue
		}
		reasons, free := m.obstacles(article), m.freeSlots()
		accepting := where(free, func(slot string) bool {
			return m.released[slot] && m.Terms[slot].Flexible || meets(article, m.Terms[slot])
		})
		forRegion := m.keptSlots(article, regionOf, m.perRegion, func(t Terms) []string { return t.TakesRegions })
		forTopic := m.keptSlots(article, topicOf, m.perTopic, func(t Terms) []string { return t.TakesTopics })
		open := where(accepting, func(slot string) bool {
			return (forRegion == nil || slices.Contains(forRegion, slot)) &&
				(forTopic == nil || slices.Contains(forTopic, slot))
		})

		switch {
		case free == nil:
			reasons = append(reasons, Reason{Kind: PageFull})
		case accepting == nil:
			reasons = append(reasons, Reason{Kind: NoSlot})
		case open == nil:
			reasons = append(reasons, Reason{Kind: PlaceKept})
			keptFor[len(omissions)] = slices.Concat(forRegion, forTopic)
		}
		if reasons == nil {
			m.page[open[0]] = Placement{open[0], article.ID, m.strengths[article.ID], false}
		} else {
			omissions = append(omissions, Omission{article.ID, m.strengths[article.ID], reasons})
		}
	}

	for at, kept := range keptFor {
		last := &omissions[at].Reasons[len(omissions[at].Reasons)-1]
		for _, slot := range m.Slots {
			if placed, ok := m.page[slot]; ok && slices.Contains(kept, slot) {
				last.Rivals = append(last.Rivals, placed)
			}
		}
	}
	return omissions
}

func meets(a Article, t Terms) bool {
	return (len(t.TakesRegions) == 0 || slices.Contains(t.TakesRegions, a.Region)) &&
		(len(t.TakesTopics) == 0 || slices.Contains(t.TakesTopics, a.Topic)) &&
		!slices.Contains(t.RefusesRegions, a.Region) &&
		!slices.Contains(t.RefusesTopics, a.Topic) &&
		(t.GreatestAge == 0 || a.Age <= t.GreatestAge)
}

// keptSlots returns the free slots that are reserved for the article's tag, if it's down to them.
func (m model) keptSlots(a Article, tagOf func(Article) string, allowed map[string]int, takes func(Terms) []string) []string {
	reserved := where(m.freeSlots(), func(slot string) bool {
		taken := slices.Compact(slices.Clone(takes(m.Terms[slot])))
		return !m.released[slot] && slices.Equal(taken, []string{tagOf(a)})
	})
	if left := allowed[tagOf(a)] - len(m.holding(tagOf, tagOf(a))); left > 0 && left <= len(reserved) {
		return reserved
	}
	return nil
}

func where(slots []string, matches func(string) bool) (found []string) {
	for _, slot := range slots {
		if matches(slot) {
			found = append(found, slot)
		}
	}
	return found
}

func (m model) strongestFirst() []Article {
	articles := slices.Clone(m.standing)
	slices.SortFunc(articles, func(a, b Article) int {
		return cmp.Or(
			cmp.Compare(m.strengths[b.ID], m.strengths[a.ID]),
			cmp.Compare(max(a.Age, 0), max(b.Age, 0)),
			cmp.Compare(a.ID, b.ID),
		)
	})
	return articles
}

// stop returns the ID of the correction where a pin of this ID stops, if it moves and meets no ring.
func (m model) stop(id string) (string, bool) {
	for path := []string{id}; ; path = append(path, id) {
		next, ok := m.successor(id)
		if !ok || slices.Contains(path, next) {
			return id, !ok && len(path) > 1
		}
		id = next
	}
}

// successor returns the ID of the newest correction that may take a pin from this ID.
func (m model) successor(id string) (string, bool) {
	gone := slices.Clone(m.Exclusions)
	for _, a := range m.Articles {
		gone = append(gone, a.Retracts...)
	}
	newestFirst := slices.Clone(m.standing)
	slices.SortFunc(newestFirst, func(a, b Article) int {
		return cmp.Or(cmp.Compare(a.Age, b.Age), cmp.Compare(a.ID, b.ID))
	})
	original, stands := first(m.standing, hasID(id))
	found, ok := first(newestFirst, func(a Article) bool {
		return slices.Contains(a.Corrects, id) && (!stands || a.Event == original.Event)
	})
	return found.ID, ok && id != "" && !slices.Contains(gone, id)
}

func (m model) objections(pin Pin) (reasons []Reason) {
	article, stands := first(m.standing, hasID(pin.Article))
	holder, isTaken := m.page[pin.Slot]
	switch {
	case !slices.ContainsFunc(m.Articles, hasID(pin.Article)):
		return []Reason{{Kind: UnknownArticle}}
	case !stands:
		return []Reason{{Kind: ArticleSetAside}}
	case !slices.Contains(m.Slots, pin.Slot):
		return []Reason{{Kind: UnknownSlot}}
	case isTaken && holder.Article == pin.Article:
		return nil
	}

	if elsewhere := m.holding(idOf, pin.Article); len(elsewhere) > 0 {
		reasons = []Reason{{Kind: PinnedElsewhere, Rivals: elsewhere}}
	} else {
		reasons = m.obstacles(article)
	}
	if isTaken {
		reasons = append(reasons, Reason{Kind: SlotTaken, Rivals: []Placement{holder}})
	}
	return reasons
}

func (m model) obstacles(article Article) (reasons []Reason) {
	if notice, ok := first(m.Articles, func(a Article) bool { return slices.Contains(a.Retracts, article.ID) }); ok {
		reasons = append(reasons, Reason{Kind: Retracted, Notice: notice.ID})
	}
	if notice, ok := first(m.Articles, func(a Article) bool { return slices.Contains(a.Corrects, article.ID) }); ok {
		reasons = append(reasons, Reason{Kind: Corrected, Notice: notice.ID})
	}
	if slices.Contains(m.Exclusions, article.ID) {
		reasons = append(reasons, Reason{Kind: Excluded})
	}

	for _, rule := range []struct {
		kind    Kind
		tagOf   func(Article) string
		allowed int
	}{
		{SameEvent, func(a Article) string { return a.Event }, 1},
		{PublisherLimit, func(a Article) string { return a.Publisher }, m.perPublisher[article.Publisher]},
		{RegionLimit, regionOf, m.perRegion[article.Region]},
		{TopicLimit, topicOf, m.perTopic[article.Topic]},
	} {
		if rivals := m.holding(rule.tagOf, rule.tagOf(article)); len(rivals) >= rule.allowed {
			reasons = append(reasons, Reason{Kind: rule.kind, Rivals: rivals})
		}
	}
	return reasons
}

func idOf(a Article) string     { return a.ID }
func regionOf(a Article) string { return a.Region }
func topicOf(a Article) string  { return a.Topic }

func hasID(id string) func(Article) bool {
	return func(a Article) bool { return a.ID == id }
}

// holding returns the placements whose articles have the tag, in the order of their slots.
func (m model) holding(tagOf func(Article) string, tag string) []Placement {
	found := []Placement{}
	for _, slot := range m.Slots {
		if placed, ok := m.page[slot]; ok {
			if article, _ := first(m.standing, hasID(placed.Article)); tagOf(article) == tag {
				found = append(found, placed)
			}
		}
	}
	return found
}

func (m model) freeSlots() (free []string) {
	for _, slot := range m.Slots {
		if _, ok := m.page[slot]; !ok {
			free = append(free, slot)
		}
	}
	return free
}

func first(articles []Article, matches func(Article) bool) (Article, bool) {
	if i := slices.IndexFunc(articles, matches); i >= 0 {
		return articles[i], true
	}
	return Article{}, false
}

// checkedStrengths returns the page's strengths by ID, once it has checked each. Go and Stet may
// round a power differently in its last bit, so the model ranks by these and not by its own.
func checkedStrengths(t *testing.T, request Request, page Page) map[string]float64 {
	strengths := map[string]float64{}
	for _, placed := range page.Placements {
		strengths[placed.Article] = placed.Strength
	}
	for _, omission := range page.Omissions {
		strengths[omission.Article] = omission.Strength
	}
	standing, _ := screen(request.Articles)
	for _, article := range standing {
		want := article.Score * math.Pow(0.5, float64(max(article.Age, 0))/float64(request.HalfLife))
		if got := strengths[article.ID]; !(math.Abs(got-want) <= want*1e-14) {
			t.Errorf("the strength of %q is %v, want %v", article.ID, got, want)
		}
	}
	return strengths
}

// expectUnchanged compares two requests exactly, though a NaN score isn't equal to itself.
func expectUnchanged(t *testing.T, got, want Request) {
	expectEqual(t, fmt.Sprintf("%#v", got.Articles), fmt.Sprintf("%#v", want.Articles))
	got.Articles, want.Articles = nil, nil
	expectEqual(t, got, want)
}

// compareWithModel draws a request from each seed, and checks that Select returns the model's page and
// leaves the request unchanged. It passes both to tally, so that a test can count what its draws reach.
func compareWithModel(t *testing.T, seeds int64, draw func(int64) drawnRequest, tally func(drawnRequest, Page)) {
	t.Helper()
	for seed := range seeds {
		// Each gets its own copy, so Select can't change what the model reads.
		given, request := draw(seed).Request, draw(seed)
		page := mustSelect(t, given)
		expectEqual(t, page, modelPage(request, checkedStrengths(t, request.Request, page)))
		expectUnchanged(t, given, request.Request)
		if t.Failed() {
			t.Fatalf("with seed %d, which draws %+v", seed, request)
		}
		tally(request, page)
	}
}

func TestThePageIsTheModels(t *testing.T) {
	kinds, faultsMet := map[Kind]bool{}, map[Fault]bool{}
	compareWithModel(t, 9000, drawRequest, func(_ drawnRequest, page Page) {
		for _, omission := range page.Omissions {
			for _, reason := range omission.Reasons {
				kinds[reason.Kind] = true
			}
		}
		for _, conflict := range page.Conflicts {
			for _, reason := range conflict.Reasons {
				kinds[reason.Kind] = true
			}
		}
		for _, entry := range page.SetAside {
			for _, fault := range entry.Faults {
				faultsMet[fault] = true
			}
		}
	})
	if len(kinds) != len(explanations) || len(faultsMet) != len(faults) {
		t.Errorf("the drawn requests only reached %v and %v", kinds, faultsMet)
	}
}

// No claim says which slots are released, and drawRequest's pages are seldom made more than twice.
func TestACrowdedPageIsTheModels(t *testing.T) {
	compareWithModel(t, 3000, drawCrowdedRequest, func(drawnRequest, Page) {})
}

// In drawRequest's requests, a pin seldom has more than one correction to choose from.
func TestAPageWhosePinsAreCorrectedIsTheModels(t *testing.T) {
	passed := 0
	compareWithModel(t, 5000, drawCorrectedRequest, func(_ drawnRequest, page Page) {
		passed += len(page.PassedPins)
	})
	if passed < 500 {
		t.Errorf("only %d pins passed", passed)
	}
}

// In the other draws, a pin seldom takes more than one step.
func TestAPageWhoseCorrectionsAreCorrectedIsTheModels(t *testing.T) {
	passedFar, rings := 0, 0
	compareWithModel(t, 5000, drawChainedRequest, func(request drawnRequest, page Page) {
		m := model{drawnRequest: request}
		m.standing, _ = screen(request.Articles)
		for _, passed := range page.PassedPins {
			if next, _ := m.successor(passed.Pin.Article); next != passed.Correction {
				passedFar++
			}
		}
		for _, conflict := range page.Conflicts {
			_, moves := m.successor(conflict.Pin.Article)
			if _, stops := m.stop(conflict.Pin.Article); moves && !stops {
				rings++
			}
		}
	})
	if passedFar < 100 || rings < 100 {
		t.Errorf("only %d pins passed by several steps, and %d met a ring", passedFar, rings)
	}
}
