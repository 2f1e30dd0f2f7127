package frontpage

import (
	"encoding/json"
	"fmt"
	"math"
	"reflect"
	"slices"
	"testing"
	"time"
)

// throughJSON returns the request as it is once it has been written out and read back.
func throughJSON(t *testing.T, request Request) (back Request) {
	t.Helper()
	data, err := json.Marshal(request)
	if err != nil {
		t.Fatal(err)
	}
	if err := json.Unmarshal(data, &back); err != nil {
		t.Fatal(err)
	}
	return back
}

func TestAStoredRequestKeepsItsLimits(t *testing.T) {
	lead, side := Placement{Slot: "lead", Article: "b", Strength: 80}, Placement{Slot: "side", Article: "c", Strength: 70}
	for _, tags := range [][3]string{{"p", "", "رياضة"}, {"وام", "الخليج", ""}} {
		articles := []Article{story("a", 90), story("b", 80), story("c", 70)}
		articles[0].Age = 3 * time.Hour
		for i := range articles {
			articles[i].Publisher, articles[i].Region, articles[i].Topic = tags[0], tags[1], tags[2]
		}

		for facet, tag := range tags {
			for _, c := range []struct {
				limit Limit
				want  []Placement
			}{
				{AtMost(1), []Placement{lead}},
				{AtMost(1).Except(tag, 2), []Placement{lead, side}},
				{Limit{}.Except(tag, 0), nil},
			} {
				request := Request{Articles: articles, Slots: []string{"lead", "side"}, HalfLife: 6 * time.Hour}
				*[]*Limit{&request.Publishers, &request.Regions, &request.Topics}[facet] = c.limit
				expectEqual(t, mustSelect(t, request).Placements, c.want)
				expectEqual(t, mustSelect(t, throughJSON(t, request)).Placements, c.want)
			}
		}
	}
}

// This compares the whole request, so it would notice the loss of any other part too.
func TestEveryRequestComesBackFromJSONAsItWas(t *testing.T) {
	for seed := range int64(2000) {
		request := drawRequest(seed).Request

		// JSON has no way to write these scores, and json.Marshal says so.
		request.Articles = slices.DeleteFunc(request.Articles, func(a Article) bool {
			return math.IsNaN(a.Score) || math.IsInf(a.Score, 0)
		})
		if back := throughJSON(t, request); !reflect.DeepEqual(back, request) {
			t.Fatalf("with seed %d\n got %+v\nwant %+v", seed, back, request)
		}
	}
}

// A part that's added later, and isn't drawn, mustn't be dropped in silence either.
func TestNoPartOfARequestOrAPageIsHiddenFromJSON(t *testing.T) {
	var check func(reflect.Type)
	check = func(part reflect.Type) {
		_, writesItself := reflect.Zero(part).Interface().(json.Marshaler)
		_, readsItself := reflect.New(part).Interface().(json.Unmarshaler)
		if writesItself && readsItself {
			return
		}
		switch part.Kind() {
		case reflect.Slice, reflect.Map, reflect.Pointer:
			check(part.Elem())
		case reflect.Struct:
			for _, field := range reflect.VisibleFields(part) {
				if field.IsExported() {
					check(field.Type)
				} else {
					t.Errorf("JSON would lose %v.%s", part, field.Name)
				}
			}
		}
	}
	check(reflect.TypeFor[Request]())
	check(reflect.TypeFor[Page]())
}

// Stored requests have to stay readable, so the form is written out here.
func TestTheFormOfALimit(t *testing.T) {
	for text, limit := range map[string]Limit{
		`{}`:                 {},
		`{"AtMost":0}`:       AtMost(0),
		`{"Except":{"p":0}}`: Limit{}.Except("p", 0),

		`{"AtMost":1,"Except":{"وام":2,"":9223372036854775807}}`: AtMost(1).Except("وام", 2).Except("", math.MaxInt),
		`{"Except":{"AtMost":1,"\"\u0000�":2}}`:                  Limit{}.Except("AtMost", 1).Except("\"\x00\ufffd", 2),

		// It's for Select to refuse these, as it would have before they were stored.
		`{"AtMost":-1,"Except":{"p":-2}}`: AtMost(-1).Except("p", -2),
	} {
		data, err := json.Marshal(limit)
		expectEqual(t, err, nil)
		expectEqual(t, string(data), text)

		back := AtMost(7).Except("stale", 7)
		expectEqual(t, json.Unmarshal(data, &back), nil)
		expectEqual(t, back, limit)
	}
}

func TestAnExceptionThatWasReplacedIsNotStored(t *testing.T) {
	request := Request{Publishers: AtMost(1).Except("p", -1).Except("q", 2).Except("p", 3)}
	expectEqual(t, throughJSON(t, request).Publishers, AtMost(1).Except("q", 2).Except("p", 3))
}

func TestANameThatJSONWouldChangeIsNotStored(t *testing.T) {
	if data, err := json.Marshal(Request{Topics: Limit{}.Except("قم\xd8", 0)}); err == nil {
		t.Errorf("it was stored as %s", data)
	}
}

func TestALimitThatIsLeftOutNullOrEmptyIsNoLimit(t *testing.T) {
	var request Request
	expectEqual(t, json.Unmarshal([]byte(`{"Regions": null, "Topics": { }}`), &request), nil)
	expectEqual(t, request, Request{})

	used := Request{Regions: AtMost(1), Topics: AtMost(1)}
	expectEqual(t, json.Unmarshal([]byte(`{"Regions": null, "Topics": {"Except": {}}}`), &used), nil)
	expectEqual(t, used, Request{})
}

func TestALimitThatIsNotInTheFormIsAnError(t *testing.T) {
	const notWhole = "expected a whole number that fits in an int"
	for text, message := range map[string]string{
		`1`:                               "expected an object",
		`[]`:                              "expected an object",
		`"null"`:                          "expected an object",
		`{"AtMots":1}`:                    `"AtMots": expected "AtMost" or "Except"`,
		`{"atmost":1}`:                    `"atmost": expected "AtMost" or "Except"`,
		`{"AtMost":1,"Exept":{}}`:         `"Exept": expected "AtMost" or "Except"`,
		`{"AtMost":1,"AtMost":2}`:         `"AtMost" is given twice`,
		`{"AtMost":null}`:                 `"AtMost": ` + notWhole,
		`{"AtMost":"1"}`:                  `"AtMost": ` + notWhole,
		`{"AtMost":1.5}`:                  `"AtMost": ` + notWhole,
		`{"AtMost":9223372036854775808}`:  `"AtMost": ` + notWhole,
		`{"Except":null}`:                 `"Except": expected an object`,
		`{"Except":[["p",1]]}`:            `"Except": expected an object`,
		`{"Except":{"p":null}}`:           `"Except": "p": ` + notWhole,
		`{"Except":{"p":{"AtMost":1}}}`:   `"Except": "p": ` + notWhole,
		`{"Except":{"p":1,"\u0070":2}}`:   `"Except": "p" is given twice`,
		`{"Except":{"` + "\xff" + `":1}}`: "it isn't valid JSON in UTF-8",
	} {
		request := Request{Regions: AtMost(7)}
		err := json.Unmarshal([]byte(`{"Regions":`+text+`}`), &request)
		expectEqual(t, fmt.Sprint(err), "frontpage: invalid limit: "+message)
		expectEqual(t, request.Regions, AtMost(7))
	}
}
