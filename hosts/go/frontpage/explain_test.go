package frontpage

import "testing"

// Callers key their translations by a Kind's text, so it's written out here.
func TestEachKindKeepsItsTextAndExplanation(t *testing.T) {
	lead, side := Placement{Slot: "lead", Article: "a"}, Placement{Slot: "side", Article: "b"}
	cases := []struct {
		reason    Reason
		key, want string
	}{
		{Reason{Retracted, "n", nil}, "retracted", "it was retracted (by n)"},
		{Reason{Corrected, "n", nil}, "corrected", "it was corrected (by n)"},
		{Reason{Excluded, "", nil}, "excluded", "an editor excluded it"},
		{Reason{SameEvent, "", []Placement{lead}}, "same_event", "its event is already covered (a in lead)"},
		{Reason{PublisherLimit, "", []Placement{lead, side}}, "publisher_limit",
			"its publisher is allowed no more slots (a in lead, b in side)"},
		{Reason{RegionLimit, "", []Placement{side}}, "region_limit", "its region is allowed no more slots (b in side)"},
		{Reason{TopicLimit, "", []Placement{}}, "topic_limit", "its topic is allowed no more slots"},
		{Reason{PageFull, "", nil}, "page_full", "the page is full"},
		{Reason{NoSlot, "", nil}, "no_slot", "no free slot accepts it"},
		{Reason{PlaceKept, "", []Placement{side}}, "place_kept",
			"its region's or topic's last places were kept for reserved slots (b in side)"},
		{Reason{UnknownArticle, "", nil}, "unknown_article", "no article has that ID"},
		{Reason{ArticleSetAside, "", nil}, "set_aside", "the article was set aside"},
		{Reason{UnknownSlot, "", nil}, "unknown_slot", "no slot has that name"},
		{Reason{SlotTaken, "", []Placement{lead}}, "slot_taken", "another pin has the slot (a in lead)"},
		{Reason{PinnedElsewhere, "", []Placement{side}}, "pinned_elsewhere", "it's pinned to another slot (b in side)"},
	}
	expectEqual(t, len(cases), len(explanations))
	for _, c := range cases {
		expectEqual(t, string(c.reason.Kind), c.key)
		expectEqual(t, c.reason.String(), c.want)
	}
}

func TestANoticeWithNoIDIsStillExplained(t *testing.T) {
	expectEqual(t, Reason{Kind: Retracted}.String(), "it was retracted")
}
