every port rests: Tally { checksum: 7622941071726149488, at_limit: 0, closed: 129024, swept: 0 }
rests end unswept: Tally { checksum: 5351758639678616860, at_limit: 0, closed: 3000, swept: 0 }
one of 600 ports is closed: Tally { checksum: 10770302785140915366, at_limit: 0, closed: 1, swept: 0 }
storm 1 with rests: Tally { checksum: 497857931051316222, at_limit: 260476, closed: 0, swept: 1630 }
storm 2 with rests: Tally { checksum: 3872848501644839377, at_limit: 0, closed: 71464, swept: 1714 }
storm 3 with rests: Tally { checksum: 12595057152186106141, at_limit: 53621, closed: 100, swept: 1984 }
storm 4 with rests: Tally { checksum: 223709307046259073, at_limit: 0, closed: 43981, swept: 2389 }
storm 5 with rests: Tally { checksum: 12162505502119374649, at_limit: 0, closed: 186867, swept: 352 }
storm 6 with rests: Tally { checksum: 5670131520046101308, at_limit: 13276, closed: 0, swept: 2306 }
storm 7 with rests: Tally { checksum: 16683591234466481622, at_limit: 9, closed: 119138, swept: 1374 }
storm 8 with rests: Tally { checksum: 18444991575773723028, at_limit: 0, closed: 19674, swept: 2311 }
