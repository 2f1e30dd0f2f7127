package frontpage

// #include "library.h"
import "C"

import (
	"fmt"
	"slices"
	"unsafe"
)

// decoder turns the library's positions into names. Nothing that it returns points into C's memory.
type decoder struct {
	request Request
	slots   []Placement // By the slot's position. Reasons only refer to those that are filled.
}

func decodePage(request Request, in *C.frontpage_Page) (page Page) {
	d := decoder{request, make([]Placement, len(request.Slots))}
	for slot, held := range unsafe.Slice(in.slots.data, in.slots.size) {
		if !held.is_some {
			page.EmptySlots = append(page.EmptySlots, request.Slots[slot])
			continue
		}
		d.slots[slot] = Placement{
			Slot:     request.Slots[slot],
			Article:  request.Articles[held.value.article].ID,
			Strength: float64(held.value.strength),
			Pinned:   bool(held.value.is_pinned),
		}
		page.Placements = append(page.Placements, d.slots[slot])
	}
	for _, slot := range unsafe.Slice(in.unmet.data, in.unmet.size) {
		page.UnmetSlots = append(page.UnmetSlots, request.Slots[slot])
	}

	page.Omissions = slices.Grow(page.Omissions, int(in.omissions.size))
	for _, omission := range unsafe.Slice(in.omissions.data, in.omissions.size) {
		page.Omissions = append(page.Omissions, Omission{
			Article:  request.Articles[omission.article].ID,
			Strength: float64(omission.strength),
			Reasons:  d.reasons(omission.reasons),
		})
	}
	for _, passed := range unsafe.Slice(in.passed.data, in.passed.size) {
		page.PassedPins = append(page.PassedPins, PassedPin{
			Index:      int(passed.pin),
			Pin:        request.Pins[passed.pin],
			Correction: request.Articles[passed.correction].ID,
		})
	}
	for _, conflict := range unsafe.Slice(in.conflicts.data, in.conflicts.size) {
		page.Conflicts = append(page.Conflicts, d.conflict(conflict))
	}
	for _, entry := range unsafe.Slice(in.set_aside.data, in.set_aside.size) {
		page.SetAside = append(page.SetAside, SetAside{
			Index:   int(entry.article),
			Article: request.Articles[entry.article].ID,
			Faults:  decodeFaults(entry.faults),
		})
	}
	return page
}

func (d decoder) conflict(in C.frontpage_Conflict) Conflict {
	out := Conflict{Index: int(in.pin), Pin: d.request.Pins[in.pin], Reasons: d.reasons(in.reasons)}
	if in.correction.is_some {
		out.StoppedAt = d.request.Articles[in.correction.value.article].ID
		out.StopReasons = d.reasons(in.correction.value.reasons)
	}
	return out
}

var faults = map[C.frontpage_Fault]Fault{
	C.frontpage_Fault_no_id:        NoID,
	C.frontpage_Fault_no_event:     NoEvent,
	C.frontpage_Fault_no_publisher: NoPublisher,
	C.frontpage_Fault_bad_score:    BadScore,
	C.frontpage_Fault_postdated:    Postdated,
	C.frontpage_Fault_repeated_id:  RepeatedID,
}

func decodeFaults(list C.frontpage_FaultList) []Fault {
	out := make([]Fault, list.size)
	for i, fault := range unsafe.Slice(list.data, list.size) {
		out[i] = faults[fault]
	}
	return out
}

func (d decoder) reasons(list C.frontpage_ReasonList) []Reason {
	in := unsafe.Slice(list.data, list.size)
	out := make([]Reason, len(in))
	for i := range in {
		out[i] = d.reason(&in[i])
	}
	return out
}

var limitKinds = map[C.frontpage_Facet]Kind{
	C.frontpage_Facet_publisher: PublisherLimit,
	C.frontpage_Facet_region:    RegionLimit,
	C.frontpage_Facet_topic:     TopicLimit,
}

func (d decoder) reason(in *C.frontpage_Reason) Reason {
	// cgo shows a union as bytes. Most cases hold one position, or nothing.
	payload := unsafe.Pointer(&in.anon0)
	position := (*C.int64_t)(payload)

	switch in.kind {
	case C.frontpage_Reason_retracted:
		return Reason{Kind: Retracted, Notice: d.request.Articles[*position].ID}
	case C.frontpage_Reason_corrected:
		return Reason{Kind: Corrected, Notice: d.request.Articles[*position].ID}
	case C.frontpage_Reason_excluded:
		return Reason{Kind: Excluded}
	case C.frontpage_Reason_same_event:
		return d.against(SameEvent, *position)
	case C.frontpage_Reason_limit_reached:
		limit := (*C.limit_reached)(payload)
		return d.against(limitKinds[limit.item0], unsafe.Slice(limit.item1.data, limit.item1.size)...)
	case C.frontpage_Reason_page_full:
		return Reason{Kind: PageFull}
	case C.frontpage_Reason_no_slot:
		return Reason{Kind: NoSlot}
	case C.frontpage_Reason_place_kept:
		kept := (*C.frontpage_IntList)(payload)
		return d.against(PlaceKept, unsafe.Slice(kept.data, kept.size)...)
	case C.frontpage_Reason_unknown_article:
		return Reason{Kind: UnknownArticle}
	case C.frontpage_Reason_set_aside:
		return Reason{Kind: ArticleSetAside}
	case C.frontpage_Reason_unknown_slot:
		return Reason{Kind: UnknownSlot}
	case C.frontpage_Reason_slot_taken:
		return d.against(SlotTaken, *position)
	case C.frontpage_Reason_pinned_elsewhere:
		return d.against(PinnedElsewhere, *position)
	}
	panic(fmt.Sprintf("frontpage: the library has a reason, %d, that this package lacks", in.kind))
}

func (d decoder) against(kind Kind, slots ...C.int64_t) Reason {
	rivals := make([]Placement, len(slots))
	for i, slot := range slots {
		rivals[i] = d.slots[slot]
	}
	return Reason{Kind: kind, Rivals: rivals}
}
