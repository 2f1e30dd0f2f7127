package frontpage

import "strings"

var explanations = map[Kind]string{
	Retracted:       "it was retracted",
	Corrected:       "it was corrected",
	Excluded:        "an editor excluded it",
	SameEvent:       "its event is already covered",
	PublisherLimit:  "its publisher is allowed no more slots",
	RegionLimit:     "its region is allowed no more slots",
	TopicLimit:      "its topic is allowed no more slots",
	PageFull:        "the page is full",
	NoSlot:          "no free slot accepts it",
	PlaceKept:       "its region's or topic's last places were kept for reserved slots",
	UnknownArticle:  "no article has that ID",
	ArticleSetAside: "the article was set aside",
	UnknownSlot:     "no slot has that name",
	SlotTaken:       "another pin has the slot",
	PinnedElsewhere: "it's pinned to another slot",
}

// String explains the Reason in English, as in "its event is already covered (wam-1 in lead)".
func (r Reason) String() string {
	var causes []string
	if r.Notice != "" {
		causes = append(causes, "by "+r.Notice)
	}
	for _, rival := range r.Rivals {
		causes = append(causes, rival.Article+" in "+rival.Slot)
	}
	if len(causes) == 0 {
		return explanations[r.Kind]
	}
	return explanations[r.Kind] + " (" + strings.Join(causes, ", ") + ")"
}
