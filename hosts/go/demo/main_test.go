package main

func Example() {
	main()
	// Output:
	// 3 swaps took the score from 36410 to 13850.
	//
	// Van 0 stays in Ashby
	// Van 1 moves from Brigg to Elham
	// Van 2 moves from Colne to Goole
	// Van 3 moves from Dunster to Ilkley
	//
	// Area     First          Backup
	// Ashby    van 0,  0 min  van 3, 26 min  no backup in time
	// Brigg    van 0,  8 min  van 1, 19 min
	// Colne    van 0,  9 min  van 2, 21 min
	// Dunster  van 0, 12 min  van 3, 18 min
	// Elham    van 1,  0 min  van 3, 24 min
	// Frome    van 1, 12 min  van 3, 34 min  no backup in time
	// Goole    van 2,  0 min  van 0, 30 min  no backup in time
	// Hawes    van 2, 12 min  van 0, 32 min  no backup in time
	// Ilkley   van 3,  0 min  van 1, 24 min
	// Jarrow   van 1, 31 min  van 3, 31 min  no van in time
}
