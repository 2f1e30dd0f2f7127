package frontpage

import (
	"fmt"
	"math"
	"math/rand"
	"slices"
	"strings"
	"time"
)

// drawnRequest is a Request with each tag's allowance written out, so the model needn't read a Limit.
type drawnRequest struct {
	Request
	perPublisher, perRegion, perTopic map[string]int
}

// These names would become one if the package trimmed, folded, normalized or cut its texts.
var lookalikes = []string{
	"wam", "WAM", "wam ", " wam", "wam\x00", "wam\x00x", "الأهرام", "الاهرام", "الا\u0654هرام",
	strings.Repeat("خ", 200) + "1", strings.Repeat("خ", 200) + "2",
}

type drawer struct{ *rand.Rand }

// drawRequest returns a valid request, with so few names that clashes are common. One in fifty is
// large, so that a list that's cut short is noticed too. Half get faulty articles as well, and two in
// three get terms.
func drawRequest(seed int64) (r drawnRequest) {
	d := drawer{rand.New(rand.NewSource(seed))}
	scale := 1
	if seed%50 == 49 {
		scale = 25
	}

	// The last id and the last slot aren't in the request, but may be named in it.
	ids, slots := d.names(d.Intn(12*scale)+1), d.names(d.Intn(7*scale)+1)
	events, publishers := d.names(8*scale), d.names(3)
	regions, topics := append(d.names(2), ""), append(d.names(2), "")

	r.Slots = slots[:len(slots)-1]
	r.HalfLife = time.Microsecond * time.Duration(1+d.Int63n(pick(d, []int64{10, 1e6, 1e11})))
	r.Publishers, r.perPublisher = d.limit(publishers, scale)
	r.Regions, r.perRegion = d.limit(regions, scale)
	r.Topics, r.perTopic = d.limit(topics, scale)
	r.Exclusions = d.some(ids, 4*scale)
	for range d.Intn(6 * scale) {
		r.Pins = append(r.Pins, Pin{pick(d, ids), pick(d, slots)})
	}
	for _, id := range ids[:len(ids)-1] {
		article := Article{
			ID:        id,
			Event:     pick(d, events),
			Publisher: pick(d, publishers),
			Region:    pick(d, regions),
			Topic:     pick(d, topics),
			Score:     pick(d, []float64{0, 1, 2, 4, 100 * d.Float64(), math.Pow(10, 200*d.Float64()-100)}),
			Age:       d.age(r.HalfLife),
		}
		if d.Intn(4*scale) == 0 {
			article.Corrects, article.Retracts = d.some(ids, 4*scale), d.some(ids, 4*scale)
		}
		r.Articles = append(r.Articles, article)
	}
	if d.Intn(2) == 0 {
		d.addFaultyCopies(&r.Request, ids, scale)
	}
	if d.Intn(3) > 0 {
		r.Terms = d.terms(r.Request, regions, topics)
	}
	return r
}

// drawCorrectedRequest returns a request in which about half of the articles correct a pinned ID.
// Most of those are about its event.
func drawCorrectedRequest(seed int64) drawnRequest {
	r, d := drawRequest(seed), drawer{rand.New(rand.NewSource(^seed))}
	for i := range r.Articles {
		if len(r.Pins) > 0 && d.Intn(2) == 0 {
			d.correct(r.Articles, i, pick(d, r.Pins).Article)
		}
	}
	return r
}

// drawChainedRequest returns a request whose articles correct pinned IDs and then each other, in
// chains, forks and rings. One in eight has a blank pin as well.
func drawChainedRequest(seed int64) drawnRequest {
	r, d := drawRequest(seed), drawer{rand.New(rand.NewSource(^seed))}
	if len(r.Slots) > 0 && seed%8 == 0 {
		r.Pins = slices.Insert(r.Pins, d.Intn(len(r.Pins)+1), Pin{"", pick(d, r.Slots)})
	}
	order := slices.DeleteFunc(d.Perm(len(r.Articles)), func(at int) bool {
		return slices.ContainsFunc(r.Pins, func(pin Pin) bool { return pin.Article == r.Articles[at].ID })
	})
	for _, pin := range r.Pins {
		versions := []string{pin.Article}
		for range min(d.Intn(5), len(order)) {
			at := order[0]
			d.correct(r.Articles, at, pick(d, versions[len(versions)/2:]))
			versions, order = append(versions, r.Articles[at].ID), order[1:]
		}
		if at := slices.IndexFunc(r.Articles, hasID(pick(d, versions))); at >= 0 && d.Intn(8) == 0 {
			d.correct(r.Articles, at, versions[len(versions)-1])
		}
	}
	return r
}

// correct has the article at this position correct the ID, and usually gives it that ID's event.
func (d drawer) correct(articles []Article, at int, id string) {
	articles[at].Corrects = append(articles[at].Corrects, id)
	if original, ok := first(articles, hasID(id)); ok && d.Intn(4) > 0 {
		articles[at].Event = original.Event
	}
}

// drawCrowdedRequest returns a request whose slots compete for a few articles, so that one release
// often leads to another.
func drawCrowdedRequest(seed int64) (r drawnRequest) {
	d := drawer{rand.New(rand.NewSource(seed))}
	events, publishers, regions, topics := d.names(12), d.names(4), d.names(3), d.names(5)
	r.Slots, r.HalfLife, r.Terms = d.names(7), time.Hour, map[string]Terms{}
	r.Publishers, r.perPublisher = d.limit(publishers, 2)
	r.Regions, r.perRegion = d.limit(regions, 2)
	r.Topics, r.perTopic = d.limit(topics, 1)
	for _, id := range d.names(12) {
		r.Articles = append(r.Articles, Article{
			ID: id, Event: pick(d, events), Publisher: pick(d, publishers),
			Region: pick(d, regions), Topic: pick(d, topics), Score: d.Float64(),
		})
	}
	for _, slot := range r.Slots {
		r.Terms[slot] = Terms{TakesRegions: d.some(regions, 2), TakesTopics: d.some(topics, 3), Flexible: d.Intn(3) > 0}
	}
	for range d.Intn(2) {
		r.Pins = append(r.Pins, Pin{pick(d, r.Articles).ID, pick(d, r.Slots)})
	}
	return r
}

// terms gives terms to some of the slots. Many take one tag, so that places are often kept.
func (d drawer) terms(r Request, regions, topics []string) map[string]Terms {
	sometimes := func(oneIn int, tags []string) (picked []string) {
		if d.Intn(oneIn) == 0 {
			picked = append(d.some(tags, 1+d.Intn(3)), pick(d, tags))
		}
		return picked
	}

	bySlot := map[string]Terms{}
	for _, slot := range d.some(r.Slots, 2*len(r.Slots)+1) {
		bySlot[slot] = Terms{
			TakesRegions:   sometimes(3, regions),
			RefusesRegions: sometimes(8, regions),
			TakesTopics:    sometimes(2, topics),
			RefusesTopics:  sometimes(8, topics),
			GreatestAge:    pick(d, []time.Duration{0, 0, max(d.age(r.HalfLife), 0)}),
			Flexible:       d.Intn(3) == 0,
		}
	}
	return bySlot
}

// addFaultyCopies puts damaged copies of some articles anywhere in the request. One that escapes
// damage is a plain repeat, which displaces its original if it comes first.
func (d drawer) addFaultyCopies(r *Request, ids []string, scale int) {
	for range min(len(r.Articles), 1+d.Intn(4*scale)) {
		article := pick(d, r.Articles)
		for _, damage := range []func(){
			func() { article.ID = pick(d, []string{"", pick(d, ids), ids[len(ids)-1]}) },
			func() { article.Event = "" },
			func() { article.Publisher = "" },
			func() { article.Score = pick(d, []float64{-1, math.Inf(1), math.Inf(-1), math.NaN()}) },
			func() { article.Age = -24*time.Hour - pick(d, []time.Duration{0, time.Microsecond, 9000 * time.Hour}) },
			func() { article.Corrects, article.Retracts = d.some(ids, 3), d.some(ids, 3) },
		} {
			if d.Intn(3) == 0 {
				damage()
			}
		}
		r.Articles = slices.Insert(r.Articles, d.Intn(len(r.Articles)+1), article)
	}
}

// names returns different names, in no order.
func (d drawer) names(count int) (names []string) {
	for _, i := range d.Perm(max(count, len(lookalikes)))[:count] {
		if i < len(lookalikes) {
			names = append(names, lookalikes[i])
		} else {
			names = append(names, fmt.Sprint(i))
		}
	}
	return names
}

// age is either whole half-lives, which makes ties common, or any number of microseconds.
func (d drawer) age(halfLife time.Duration) time.Duration {
	age := halfLife * time.Duration(d.Intn(4)-1)
	if d.Intn(3) == 0 {
		age += time.Microsecond * time.Duration(d.Int63n(8*halfLife.Microseconds()))
	}
	return age
}

func (d drawer) limit(tags []string, scale int) (Limit, map[string]int) {
	limit, usual := Limit{}, math.MaxInt
	if d.Intn(3) > 0 {
		usual = d.Intn(5 * scale)
		limit = AtMost(usual)
	}

	allowed := map[string]int{}
	for _, tag := range tags {
		allowed[tag] = usual
		if d.Intn(4) == 0 {
			allowed[tag] = d.Intn(4 * scale)
			limit = limit.Except(tag, allowed[tag])
		}
	}
	return limit, allowed
}

// some returns fewer than limit of the names, and may repeat one.
func (d drawer) some(names []string, limit int) (picked []string) {
	for range d.Intn(limit) {
		picked = append(picked, pick(d, names))
	}
	return picked
}

func pick[T any](d drawer, choices []T) T { return choices[d.Intn(len(choices))] }
