package frontpage

import (
	"encoding/json"
	"math"
	"reflect"
	"slices"
	"testing"
	"time"
)

// throughJSON returns the request as it is once it has been written out and read back.
func throughJSON(t *testing.T, request Request) (back Request) {
	t.Helper()
	data, err := json.Marshal(request)
	if err != nil {
		t.Fatal(err)
	}
	if err := json.Unmarshal(data, &back); err != nil {
		t.Fatal(err)
	}
	return back
}

func TestAStoredRequestKeepsItsLimits(t *testing.T) {
	lead, side := Placement{Slot: "lead", Article: "b", Strength: 80}, Placement{Slot: "side", Article: "c", Strength: 70}
	for _, tags := range [][3]string{{"p", "", "رياضة"}, {"وام", "الخليج", ""}} {
		articles := []Article{story("a", 90), story("b", 80), story("c", 70)}
		articles[0].Age = 3 * time.Hour
		for i := range articles {
			articles[i].Publisher, articles[i].Region, articles[i].Topic = tags[0], tags[1], tags[2]
		}

		for facet, tag := range tags {
			for _, c := range []struct {
				limit Limit
				want  []Placement
			}{
				{AtMost(1), []Placement{lead}},
				{AtMost(1).Except(tag, 2), []Placement{lead, side}},
				{Limit{}.Except(tag, 0), nil},
			} {
				request := Request{Articles: articles, Slots: []string{"lead", "side"}, HalfLife: 6 * time.Hour}
				*[]*Limit{&request.Publishers, &request.Regions, &request.Topics}[facet] = c.limit
				expectEqual(t, mustSelect(t, request).Placements, c.want)
				expectEqual(t, mustSelect(t, throughJSON(t, request)).Placements, c.want)
			}
		}
	}
}

// This compares the whole request, so it would notice the loss of any other part too.
func TestEveryRequestComesBackFromJSONAsItWas(t *testing.T) {
	for seed := range int64(2000) {
		request := drawRequest(seed).Request

		// JSON has no way to write these scores, and json.Marshal says so.
		request.Articles = slices.DeleteFunc(request.Articles, func(a Article) bool {
			return math.IsNaN(a.Score) || math.IsInf(a.Score, 0)
		})
		if back := throughJSON(t, request); !reflect.DeepEqual(back, request) {
			t.Fatalf("with seed %d\n got %+v\nwant %+v", seed, back, request)
		}
	}
}

// A part that's added later, and isn't drawn, mustn't be dropped in silence either.
func TestNoPartOfARequestOrAPageIsHiddenFromJSON(t *testing.T) {
	var check func(reflect.Type)
	check = func(part reflect.Type) {
		_, writesItself := reflect.Zero(part).Interface().(json.Marshaler)
		_, readsItself := reflect.New(part).Interface().(json.Unmarshaler)
		if writesItself && readsItself {
			return
		}
		switch part.Kind() {
		case reflect.Slice, reflect.Map, reflect.Pointer:
			check(part.Elem())
		case reflect.Struct:
			for _, field := range reflect.VisibleFields(part) {
				if field.IsExported() {
					check(field.Type)
				} else {
					t.Errorf("JSON would lose %v.%s", part, field.Name)
				}
			}
		}
	}
	check(reflect.TypeFor[Request]())
	check(reflect.TypeFor[Page]())
}
