package frontpage

import (
	"encoding/json"
	"testing"
	"time"
)

// throughJSON returns the request as it is once it has been written out and read back.
func throughJSON(t *testing.T, request Request) (back Request) {
	t.Helper()
	data, err := json.Marshal(request)
	if err != nil {
		t.Fatal(err)
	}
	if err := json.Unmarshal(data, &back); err != nil {
		t.Fatal(err)
	}
	return back
}

func TestAStoredRequestKeepsItsLimits(t *testing.T) {
	lead, side := Placement{Slot: "lead", Article: "b", Strength: 80}, Placement{Slot: "side", Article: "c", Strength: 70}
	for _, tags := range [][3]string{{"p", "", "رياضة"}, {"وام", "الخليج", ""}} {
		articles := []Article{story("a", 90), story("b", 80), story("c", 70)}
		articles[0].Age = 3 * time.Hour
		for i := range articles {
			articles[i].Publisher, articles[i].Region, articles[i].Topic = tags[0], tags[1], tags[2]
		}

		for facet, tag := range tags {
			for _, c := range []struct {
				limit Limit
				want  []Placement
			}{
				{AtMost(1), []Placement{lead}},
				{AtMost(1).Except(tag, 2), []Placement{lead, side}},
				{Limit{}.Except(tag, 0), nil},
			} {
				request := Request{Articles: articles, Slots: []string{"lead", "side"}, HalfLife: 6 * time.Hour}
				*[]*Limit{&request.Publishers, &request.Regions, &request.Topics}[facet] = c.limit
				expectEqual(t, mustSelect(t, request).Placements, c.want)
				expectEqual(t, mustSelect(t, throughJSON(t, request)).Placements, c.want)
			}
		}
	}
}
