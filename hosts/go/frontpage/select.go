package frontpage

// #cgo LDFLAGS: ${SRCDIR}/lib/libfrontpage.a
// #include <stdlib.h>
// #include "library.h"
import "C"

import (
	_ "embed"
	"fmt"
	"runtime"
	"unsafe"
)

// Go's build cache doesn't look at an archive in LDFLAGS, so this makes it notice a new one.
//
//go:embed lib/libfrontpage.a
var _ string

// Select returns the page for a request. It keeps no state, so any number of goroutines may call
// it at once. Faulty articles and conflicts among pins are part of the Page, and aren't errors.
func Select(request Request) (Page, error) {
	// The library records why a call stopped on the thread that made it.
	runtime.LockOSThread()
	defer runtime.UnlockOSThread()

	// All that the library allocates belongs to this heap, and is freed with it.
	heap := (*C.frontpage_Heap)(C.calloc(1, C.sizeof_frontpage_Heap))
	if heap == nil {
		return Page{}, fmt.Errorf("frontpage: out of memory")
	}
	defer C.free(unsafe.Pointer(heap))
	defer C.frontpage_free_heap(heap)

	encoder := encoder{heap: heap}
	defer encoder.pinner.Unpin()
	input := encoder.request(request)
	if encoder.err != nil {
		return Page{}, encoder.err
	}

	var result C.frontpage_PageOrProblem
	if err := stopped(C.frontpage_try_select(heap, &input, &result)); err != nil {
		return Page{}, err
	}
	if result.kind == C.frontpage_PageOrProblem_failed {
		return Page{}, refusal(heap, (*C.frontpage_Problem)(unsafe.Pointer(&result.anon0)))
	}
	return decodePage(request, (*C.frontpage_Page)(unsafe.Pointer(&result.anon0))), nil
}

// stopped returns an error if a call panicked or ran out of memory.
func stopped(status C.frontpage_TryStatus) error {
	if status == C.frontpage_RETURNED {
		return nil
	}
	return fmt.Errorf("frontpage: %s", C.GoString(C.frontpage_stopped()))
}

func refusal(heap *C.frontpage_Heap, problem *C.frontpage_Problem) error {
	var message C.frontpage_Text
	if err := stopped(C.frontpage_try_describe(heap, problem, &message)); err != nil {
		return err
	}
	return fmt.Errorf("%w: %s", ErrInvalidRequest, C.GoStringN(message.data, C.int(message.size)))
}
