package frontpage

// #include "library.h"
import "C"

import (
	"fmt"
	"runtime"
	"slices"
	"time"
	"unicode/utf8"
	"unsafe"
)

// encoder lends a Request to the library, which reads it in place until the pinner lets go.
//
// The library would stop on a value that doesn't fit its types, in the same way as on a bug. So
// those are refused here, where the error can say that the request is at fault.
type encoder struct {
	heap   *C.frontpage_Heap
	pinner runtime.Pinner
	err    error // The first that was met.
}

func (e *encoder) refuse(format string, args ...any) {
	if e.err == nil {
		e.err = fmt.Errorf("%w: %s", ErrInvalidRequest, fmt.Sprintf(format, args...))
	}
}

func (e *encoder) request(r Request) C.frontpage_Request {
	if r.HalfLife < time.Microsecond {
		e.refuse("the half-life is %v, and has to be at least a microsecond", r.HalfLife)
	}
	out := C.frontpage_Request{
		slots:      e.texts(r.Slots),
		terms:      e.termsBySlot(r.Terms),
		half_life:  C.frontpage_Duration(r.HalfLife.Microseconds()),
		publishers: e.limit(r.Publishers),
		regions:    e.limit(r.Regions),
		topics:     e.limit(r.Topics),
		exclusions: e.texts(r.Exclusions),
	}
	out.articles.data, out.articles.size = lend(e, r.Articles, e.article)
	out.pins.data, out.pins.size = lend(e, r.Pins, e.pin)
	return out
}

func (e *encoder) article(a Article) C.frontpage_Article {
	return C.frontpage_Article{
		id:        e.text(a.ID),
		event:     e.text(a.Event),
		publisher: e.text(a.Publisher),
		region:    e.text(a.Region),
		topic:     e.text(a.Topic),
		score:     C.double(a.Score),
		age:       C.frontpage_Duration(a.Age.Microseconds()),
		corrects:  e.texts(a.Corrects),
		retracts:  e.texts(a.Retracts),
	}
}

func (e *encoder) pin(p Pin) C.frontpage_Pin {
	return C.frontpage_Pin{article: e.text(p.Article), slot: e.text(p.Slot)}
}

func (e *encoder) termsBySlot(bySlot map[string]Terms) (out C.frontpage_MapTextTerms) {
	// A map's order varies, and the same request should always get the same error.
	var slots []string
	for slot := range bySlot {
		slots = append(slots, slot)
	}
	slices.Sort(slots)

	var entries C.frontpage_TextTermsTupleList
	entries.data, entries.size = lend(e, slots, func(slot string) C.frontpage_TextTermsTuple {
		return C.frontpage_TextTermsTuple{item0: e.text(slot), item1: e.terms(slot, bySlot[slot])}
	})
	if e.err == nil {
		e.err = stopped(C.frontpage_try_MapTextTerms_of(e.heap, entries, &out))
	}
	return out
}

func (e *encoder) terms(slot string, t Terms) C.frontpage_Terms {
	// The sign and the zero are read before the age is cut to whole microseconds, which would lose them.
	if t.GreatestAge < 0 {
		e.refuse("the greatest age for %q is %v, which is negative", slot, t.GreatestAge)
	}
	return C.frontpage_Terms{
		regions: C.frontpage_Tags{takes: e.set(t.TakesRegions), refuses: e.set(t.RefusesRegions)},
		topics:  C.frontpage_Tags{takes: e.set(t.TakesTopics), refuses: e.set(t.RefusesTopics)},
		greatest_age: C.frontpage_DurationOrNone{
			is_some: t.GreatestAge != 0,
			value:   C.frontpage_Duration(t.GreatestAge.Microseconds()),
		},
		is_flexible: C.bool(t.Flexible),
	}
}

func (e *encoder) set(items []string) (out C.frontpage_SetText) {
	list := e.texts(items)
	if e.err == nil {
		e.err = stopped(C.frontpage_try_SetText_of(e.heap, list, &out))
	}
	return out
}

func (e *encoder) limit(l Limit) (out C.frontpage_Limit) {
	if l.usual != nil {
		out.usual = C.frontpage_IntOrNone{is_some: true, value: e.allowance(*l.usual)}
	}

	var entries C.frontpage_TextIntTupleList
	entries.data, entries.size = lend(e, l.latest(), func(x *exception) C.frontpage_TextIntTuple {
		return C.frontpage_TextIntTuple{item0: e.text(x.name), item1: e.allowance(x.slots)}
	})

	var exceptions C.frontpage_MapTextSize
	if e.err == nil {
		e.err = stopped(C.frontpage_try_MapTextSize_of(e.heap, entries, &exceptions))
	}
	out.exceptions = exceptions
	return out
}

// largestSize is the top of Stet's Size. No page has that many slots, so a larger allowance, such
// as math.MaxInt, means the same.
const largestSize = 1 << 56

func (e *encoder) allowance(slots int) C.int64_t {
	if slots < 0 {
		e.refuse("a limit of %d slots is negative", slots)
	}
	return min(C.int64_t(slots), largestSize)
}

func (e *encoder) texts(items []string) (out C.frontpage_TextList) {
	out.data, out.size = lend(e, items, e.text)
	return out
}

func (e *encoder) text(s string) C.frontpage_Text {
	if s == "" {
		return C.frontpage_Text{}
	}
	if !utf8.ValidString(s) {
		e.refuse("%q isn't valid UTF-8", s)
	}
	data := unsafe.StringData(s)
	e.pinner.Pin(data)
	return C.frontpage_Text{data: (*C.char)(unsafe.Pointer(data)), size: C.size_t(len(s))}
}

// lend returns the address and the size of a pinned array of the encoded items.
func lend[From, To any](e *encoder, items []From, encode func(From) To) (*To, C.size_t) {
	if len(items) == 0 {
		return nil, 0
	}
	encoded := make([]To, len(items))
	for i, item := range items {
		encoded[i] = encode(item)
	}
	e.pinner.Pin(&encoded[0])
	return &encoded[0], C.size_t(len(encoded))
}
