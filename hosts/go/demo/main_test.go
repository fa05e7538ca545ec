package main

func Example() {
	main()
	// Output:
	// == If the nearest van is always free
	// 3 swaps took the score from 36410 to 13850.
	// Late callouts go from 320 to 20.
	//
	// Van 0 stays in Ashby, and expects 1890 callouts
	// Van 1 moves from Brigg to Elham, and expects 740 callouts
	// Van 2 moves from Colne to Goole, and expects 470 callouts
	// Van 3 moves from Dunster to Ilkley, and expects 280 callouts
	//
	// Area     First          Backup
	// Ashby    van 0,  0 min  van 3, 26 min  no backup in time
	// Brigg    van 0,  8 min  van 1, 19 min
	// Colne    van 0,  9 min  van 2, 21 min
	// Dunster  van 0, 12 min  van 3, 18 min
	// Elham    van 1,  0 min  van 3, 24 min
	// Frome    van 1, 12 min  van 3, 34 min  no backup in time
	// Goole    van 2,  0 min  van 0, 30 min  no backup in time
	// Hawes    van 2, 12 min  van 0, 32 min  no backup in time
	// Ilkley   van 3,  0 min  van 1, 24 min
	// Jarrow   van 1, 31 min  van 3, 31 min  no van in time
	//
	// == If it's out for 30% of callouts
	// 2 swaps took the score from 48911 to 32014.
	// Late callouts go from 587 to 215.
	//
	// Van 0 stays in Ashby, and expects 1260 callouts
	// Van 1 stays in Brigg, and expects 1189 callouts
	// Van 2 moves from Colne to Goole, and expects 329 callouts
	// Van 3 moves from Dunster to Elham, and expects 602 callouts
	//
	// Area     First          Backup
	// Ashby    van 0,  0 min  van 1,  8 min
	// Brigg    van 1,  0 min  van 0,  8 min
	// Colne    van 0,  9 min  van 1, 14 min
	// Dunster  van 0, 12 min  van 1, 15 min
	// Elham    van 3,  0 min  van 1, 19 min
	// Frome    van 3, 12 min  van 1, 30 min  no backup in time
	// Goole    van 2,  0 min  van 0, 30 min  no backup in time
	// Hawes    van 2, 12 min  van 1, 30 min  no backup in time
	// Ilkley   van 1, 23 min  van 3, 24 min
	// Jarrow   van 3, 31 min  van 1, 46 min  no van in time
	//
	// At this share the first plan scores 39401, with 485 late callouts.
}
