//go:build linux

// Go's own statistics don't count what the library allocates, so these tests ask the system. They're
// a package of their own to get a fresh process, where no leak can hide in memory that a larger test
// has freed.
package leaks

import (
	"errors"
	"fmt"
	"math/rand"
	"os"
	"runtime/debug"
	"testing"
	"time"

	"newsdesk/frontpage"
)

// residentBytes returns how much memory the process holds, apart from Go's garbage.
func residentBytes(t *testing.T) int {
	debug.FreeOSMemory()
	statm, err := os.ReadFile("/proc/self/statm")
	if err != nil {
		t.Fatal(err)
	}
	var reserved, resident int
	if _, err := fmt.Sscan(string(statm), &reserved, &resident); err != nil {
		t.Fatal(err)
	}
	return resident * os.Getpagesize()
}

// expectSteadyMemory makes a thousand calls, and compares the memory after the hundredth and the last.
func expectSteadyMemory(t *testing.T, request frontpage.Request, wantErr error) {
	after := func(calls int) int {
		for range calls {
			if _, err := frontpage.Select(request); !errors.Is(err, wantErr) {
				t.Fatalf("got %v, want %v", err, wantErr)
			}
		}
		return residentBytes(t)
	}
	early := after(100)
	late := after(900)
	t.Logf("the process held %d KB after 100 calls, and %d KB after 1,000", early>>10, late>>10)

	// Each thread that Go moves the calls to may keep a little for itself. That comes to under 1 MB,
	// and a heap that's never freed adds over 100 MB.
	const allowed = 8 << 20
	if late-early > allowed {
		t.Errorf("900 calls kept %d MB", (late-early)>>20)
	}
}

func ordinaryDay() frontpage.Request {
	random := rand.New(rand.NewSource(1))
	request := frontpage.Request{HalfLife: 6 * time.Hour, Publishers: frontpage.AtMost(2)}
	for i := range 1_000 {
		request.Articles = append(request.Articles, frontpage.Article{
			ID:        fmt.Sprint("article-", i),
			Event:     fmt.Sprint("event-", random.Intn(300)),
			Publisher: fmt.Sprint("publisher-", random.Intn(30)),
			Score:     100 * random.Float64(),
		})
	}
	for i := range 15 {
		request.Slots = append(request.Slots, fmt.Sprint("slot-", i))
	}
	return request
}

func TestACallFreesItsMemory(t *testing.T) {
	expectSteadyMemory(t, ordinaryDay(), nil)
}

// The library has already copied a limit's exceptions when it refuses a request.
func TestARefusedCallFreesItsMemory(t *testing.T) {
	request := frontpage.Request{Slots: []string{"lead", "lead"}, HalfLife: time.Hour}
	for i := range 2_000 {
		request.Publishers = request.Publishers.Except(fmt.Sprint("publisher-", i), 1)
	}
	expectSteadyMemory(t, request, frontpage.ErrInvalidRequest)
}

// The library copies each list of tags, and makes this page twice.
func TestACallWithTermsFreesItsMemory(t *testing.T) {
	request := ordinaryDay()
	terms := frontpage.Terms{Flexible: true}
	for i := range 2_000 {
		terms.TakesTopics = append(terms.TakesTopics, fmt.Sprint("topic-", i))
	}
	request.Terms = map[string]frontpage.Terms{"slot-0": terms}
	expectSteadyMemory(t, request, nil)
}
