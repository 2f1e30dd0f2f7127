package main

func Example() {
	main()
	// Output:
	// Front page
	//   lead     wam-summit     87.3
	//   second   wam-oil        80.0
	//   third    nahar-port-2   50.0  pinned
	//   uae      sabah-rain     30.0  unmet
	//   sport    ahram-final    60.0
	//   feature  bayan-books    20.0  pinned
	// Pins that passed to a correction
	//   nahar-port in third, to nahar-port-2
	// Pins that weren't followed
	//   bayan-metro in feature
	//     - its publisher is allowed no more slots (bayan-books in feature)
	//     - another pin has the slot (bayan-books in feature)
	//   nahar-port in lead
	//     - it was corrected (by nahar-port-2)
	//     - its event is already covered (nahar-port-2 in third)
	//     - its publisher is allowed no more slots (nahar-port-2 in third)
	//   which stopped at nahar-port-2
	//     - it's pinned to another slot (nahar-port-2 in third)
	// Left off, strongest first
	//   bayan-summit, 84.6
	//     - its event is already covered (wam-summit in lead)
	//     - its publisher is allowed no more slots (bayan-books in feature)
	//     - its region is allowed no more slots (wam-summit in lead, bayan-books in feature)
	//   nahar-port, 78.6
	//     - it was corrected (by nahar-port-2)
	//     - its event is already covered (nahar-port-2 in third)
	//     - its publisher is allowed no more slots (nahar-port-2 in third)
	//     - its topic is allowed no more slots (wam-oil in second, nahar-port-2 in third)
	//   rai-derby, 76.2
	//     - its region's or topic's last places were kept for reserved slots (ahram-final in sport)
	//   wam-final, 75.0
	//     - its publisher is allowed no more slots (wam-summit in lead, wam-oil in second)
	//   bayan-metro, 11.2
	//     - its publisher is allowed no more slots (bayan-books in feature)
	//     - its region is allowed no more slots (wam-summit in lead, bayan-books in feature)
	//     - the page is full
	// Set aside
	//   articles[11], wam-oil: [repeated_id]
	//   articles[12], ahram-expo: [no_event postdated]
}
