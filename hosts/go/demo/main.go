// Demo fills a front page from one morning's articles, and prints it with its explanations.
package main

import (
	"fmt"
	"log"
	"slices"
	"time"

	"newsdesk/frontpage"
)

// A real service would fetch, tag and score these.
var articles = []frontpage.Article{
	{ID: "wam-summit", Event: "قمة-الخليج", Publisher: "وام", Region: "gulf", Topic: "politics",
		Score: 98, Age: time.Hour},
	{ID: "bayan-summit", Event: "قمة-الخليج", Publisher: "البيان", Region: "gulf", Topic: "politics",
		Score: 95, Age: time.Hour},
	{ID: "wam-oil", Event: "النفط", Publisher: "وام", Region: "world", Topic: "business", Score: 80},
	{ID: "wam-final", Event: "النهائي", Publisher: "وام", Region: "egypt", Topic: "sport", Score: 75},
	{ID: "ahram-final", Event: "النهائي", Publisher: "الأهرام", Region: "egypt", Topic: "sport",
		Score: 60},
	{ID: "nahar-port", Event: "المرفأ", Publisher: "النهار", Region: "levant", Topic: "business",
		Score: 99, Age: 2 * time.Hour},
	{ID: "nahar-port-2", Event: "المرفأ", Publisher: "النهار", Region: "levant", Topic: "business",
		Score: 50, Corrects: []string{"nahar-port"}},
	{ID: "bayan-metro", Event: "المترو", Publisher: "البيان", Region: "gulf", Topic: "transport",
		Score: 90, Age: 18 * time.Hour},
	{ID: "bayan-books", Event: "معرض-الكتاب", Publisher: "البيان", Region: "gulf", Topic: "culture",
		Score: 20},
	{ID: "rai-derby", Event: "الديربي", Publisher: "الرأي", Region: "levant", Topic: "sport",
		Score: 96, Age: 2 * time.Hour},
	{ID: "sabah-rain", Event: "الأمطار", Publisher: "الصباح", Region: "maghreb", Topic: "weather",
		Score: 30},
	{ID: "wam-oil", Event: "النفط", Publisher: "وام", Region: "world", Topic: "business", Score: 80},
	{ID: "ahram-expo", Publisher: "الأهرام", Score: 85, Age: -365 * 24 * time.Hour},
}

func main() {
	page, err := frontpage.Select(frontpage.Request{
		Articles: articles,
		Slots:    []string{"lead", "second", "third", "uae", "sport", "feature"},
		Terms: map[string]frontpage.Terms{
			"lead":  {GreatestAge: 3 * time.Hour, RefusesTopics: []string{"sport"}, Flexible: true},
			"uae":   {TakesRegions: []string{"uae"}, Flexible: true},
			"sport": {TakesTopics: []string{"sport"}, GreatestAge: time.Hour},
		},
		HalfLife:   6 * time.Hour,
		Publishers: frontpage.AtMost(1).Except("وام", 2),
		Regions:    frontpage.AtMost(2),
		Topics:     frontpage.AtMost(2).Except("sport", 1),
		Pins: []frontpage.Pin{
			{Article: "bayan-books", Slot: "feature"},
			{Article: "bayan-metro", Slot: "feature"},
			{Article: "nahar-port", Slot: "third"},
			{Article: "nahar-port", Slot: "lead"},
		},
	})
	if err != nil {
		log.Fatal(err)
	}

	fmt.Println("Front page")
	for _, placed := range page.Placements {
		fmt.Printf("  %-8s %-13s %5.1f", placed.Slot, placed.Article, placed.Strength)
		if placed.Pinned {
			fmt.Print("  pinned")
		}
		if slices.Contains(page.UnmetSlots, placed.Slot) {
			fmt.Print("  unmet")
		}
		fmt.Println()
	}
	for _, slot := range page.EmptySlots {
		fmt.Printf("  %-8s empty\n", slot)
	}

	fmt.Println("Pins that passed to a correction")
	for _, passed := range page.PassedPins {
		fmt.Printf("  %s in %s, to %s\n", passed.Pin.Article, passed.Pin.Slot, passed.Correction)
	}

	fmt.Println("Pins that weren't followed")
	for _, conflict := range page.Conflicts {
		fmt.Printf("  %s in %s\n", conflict.Pin.Article, conflict.Pin.Slot)
		printReasons(conflict.Reasons)
		if conflict.StoppedAt != "" {
			fmt.Printf("  which stopped at %s\n", conflict.StoppedAt)
			printReasons(conflict.StopReasons)
		}
	}

	fmt.Println("Left off, strongest first")
	for _, omission := range page.Omissions {
		fmt.Printf("  %s, %.1f\n", omission.Article, omission.Strength)
		printReasons(omission.Reasons)
	}

	fmt.Println("Set aside")
	for _, entry := range page.SetAside {
		fmt.Printf("  articles[%d], %s: %v\n", entry.Index, entry.Article, entry.Faults)
	}
}

func printReasons(reasons []frontpage.Reason) {
	for _, reason := range reasons {
		fmt.Println("    -", reason)
	}
}
