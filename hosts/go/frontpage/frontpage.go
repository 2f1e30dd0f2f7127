// Package frontpage fills a news front page from scored articles, and explains what was left off.
//
// The rules are in a Stet library, which has to be built into lib/ first. This package only
// translates values. See Select.
package frontpage

import (
	"errors"
	"time"
)

// ErrInvalidRequest is wrapped by the error for a request that Select refuses.
var ErrInvalidRequest = errors.New("frontpage: invalid request")

// Request is all that a page is chosen from.
type Request struct {
	Articles []Article
	// Slots has the names of the page's slots, most prominent first.
	Slots []string
	// Terms says what a slot is for, by its name. A slot that isn't in it accepts every article.
	Terms map[string]Terms
	// HalfLife is the age at which an article counts for half of its score. It's required.
	HalfLife time.Duration

	Publishers, Regions, Topics Limit

	// Pins are the editors' choices. Of two that conflict, the earlier one stands.
	Pins []Pin
	// Exclusions has the IDs of articles that editors want off the page. An exclusion beats a pin.
	Exclusions []string
}

// Article is a candidate for the page. Its ID and tags are compared byte for byte.
type Article struct {
	// ID, Event and Publisher are required, and the ID is unique. An article with a Fault is set aside.
	ID, Event, Publisher string
	Region, Topic        string
	// Score is how good the article would be if it were new. It's finite and not negative.
	Score float64
	// Age is negative for a date in the future. Up to 24 hours ahead counts as new.
	Age time.Duration
	// Corrects and Retracts have the IDs of the articles that this one withdraws.
	Corrects, Retracts []string
}

// Terms are what an article has to meet for a slot to accept it. They don't bind an editor's Pin.
// An empty list, or a GreatestAge of zero, sets no term.
//
// A slot that takes exactly one region, or one topic, is reserved for it: the last places under that
// one's Limit are kept for such slots.
type Terms struct {
	TakesRegions, RefusesRegions []string
	TakesTopics, RefusesTopics   []string
	// GreatestAge is the age of the oldest article that's accepted. It can't be negative.
	GreatestAge time.Duration
	// Flexible opens the slot to every article once an attempt at the page has left it empty. The page
	// is then made again, and the slot stays open even if an article that meets its terms could now fill it.
	Flexible bool
}

// Pin is an editor's choice of an article, by its ID, for a slot, by its name. If an article about the
// same event corrects that ID, the pin moves to it, and so on a step at a time. See PassedPin.
type Pin struct{ Article, Slot string }

// Limit is how many slots each publisher, each region or each topic may have. The zero Limit
// allows any number. It can be stored as JSON.
type Limit struct {
	usual      *int
	exceptions *exception
}

// exception is a link in a list, newest first. It never changes, so Limits can share it.
type exception struct {
	name    string
	slots   int
	earlier *exception
}

// AtMost returns a Limit that allows each one this many slots.
func AtMost(slots int) Limit { return Limit{usual: &slots} }

// Except returns a copy of the Limit in which the one with this name is allowed this many slots.
// That replaces any earlier exception for the name.
func (l Limit) Except(name string, slots int) Limit {
	return Limit{l.usual, &exception{name, slots, l.exceptions}}
}

// latest returns the exceptions that no later one has replaced, newest first.
func (l Limit) latest() (latest []*exception) {
	seen := map[string]bool{}
	for x := l.exceptions; x != nil; x = x.earlier {
		if !seen[x.name] {
			seen[x.name] = true
			latest = append(latest, x)
		}
	}
	return latest
}

// Page is what Select chose, and why.
type Page struct {
	// Placements, EmptySlots and UnmetSlots are in the order of the request's slots.
	Placements []Placement
	EmptySlots []string
	// UnmetSlots has every slot whose article doesn't meet its Terms. It's pinned, or the slot is flexible.
	UnmetSlots []string
	// Omissions has every article that isn't on the page or set aside, strongest first.
	Omissions []Omission
	// PassedPins has every pin that passed to a correction, in the request's order.
	PassedPins []PassedPin
	// Conflicts has every pin that's neither in place nor passed, in the request's order.
	Conflicts []Conflict
	// SetAside has every article that has a fault, in the request's order. What they correct or
	// retract still counts.
	SetAside []SetAside
}

// Placement is an article in a slot. Strength is its score after the discount for its age.
type Placement struct {
	Slot, Article string
	Strength      float64
	Pinned        bool
}

// Omission is an article that was left off, with all that stood in its way when its turn came.
type Omission struct {
	Article  string
	Strength float64
	Reasons  []Reason
}

// PassedPin is a pin whose slot went to the correction where its steps stopped. Index is its
// position in the request's pins, and Correction is the ID of the article that's in the slot.
type PassedPin struct {
	Index      int
	Pin        Pin
	Correction string
}

// Conflict is a pin that wasn't followed. Index is its position in the request's pins.
type Conflict struct {
	Index int
	Pin   Pin
	// Reasons are about the ID that the pin names.
	Reasons []Reason
	// StoppedAt is the ID of the correction where the pin stopped, and StopReasons are what a pin of
	// that one would get in its place. Both are empty if the pin didn't move, or met a ring.
	StoppedAt   string
	StopReasons []Reason
}

// SetAside is an article that the page was made without. Index is its position in the request's
// articles, and Faults has every fault that it has, in the order of the constants.
type SetAside struct {
	Index   int
	Article string
	Faults  []Fault
}

// Fault is something that's wrong with an article. Its text is stable, so it can key a translation.
type Fault string

const (
	NoID        Fault = "no_id"
	NoEvent     Fault = "no_event"
	NoPublisher Fault = "no_publisher"
	// BadScore is a score that's negative, infinite or not a number.
	BadScore Fault = "bad_score"
	// Postdated is a date more than 24 hours ahead.
	Postdated Fault = "postdated"
	// RepeatedID is the ID of an earlier article that wasn't set aside.
	RepeatedID Fault = "repeated_id"
)

// Reason is one thing that stood in the way of an article or a pin.
type Reason struct {
	Kind Kind
	// Notice is the ID of the retraction or the correction, for Retracted and Corrected. It's
	// empty if that article has no ID.
	Notice string
	// Rivals are the placements that hold the event, the slot or the whole of an allowance. For
	// PlaceKept they're the slots that places were kept for, whose articles may be weaker.
	Rivals []Placement
}

// Kind says which rule a Reason comes from. Its text is stable, so it can key a translation.
type Kind string

const (
	Retracted      Kind = "retracted"
	Corrected      Kind = "corrected"
	Excluded       Kind = "excluded"
	SameEvent      Kind = "same_event"
	PublisherLimit Kind = "publisher_limit"
	RegionLimit    Kind = "region_limit"
	TopicLimit     Kind = "topic_limit"
	PageFull       Kind = "page_full"

	// NoSlot is that slots were free, and none of them accepted the article.
	NoSlot Kind = "no_slot"
	// PlaceKept is that some did, but its region's or topic's last places were kept for other slots.
	PlaceKept Kind = "place_kept"

	// These are only given for pins.
	UnknownArticle  Kind = "unknown_article"
	ArticleSetAside Kind = "set_aside"
	UnknownSlot     Kind = "unknown_slot"
	SlotTaken       Kind = "slot_taken"
	PinnedElsewhere Kind = "pinned_elsewhere"
)
