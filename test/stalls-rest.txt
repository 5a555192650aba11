every port rests: Tally { checksum: 11311470984034351344, at_limit: 0, closed: 129024, swept: 0 }
rests end unswept: Tally { checksum: 7495185137712770538, at_limit: 0, closed: 3000, swept: 0 }
one of 600 ports is closed: Tally { checksum: 3033330586497860966, at_limit: 0, closed: 1, swept: 0 }
storm 1 with rests: Tally { checksum: 6484187270155591183, at_limit: 260436, closed: 0, swept: 1630 }
storm 2 with rests: Tally { checksum: 15882326174470986059, at_limit: 0, closed: 71464, swept: 1714 }
storm 3 with rests: Tally { checksum: 9731307419817654702, at_limit: 53621, closed: 100, swept: 1984 }
storm 4 with rests: Tally { checksum: 12314415256662363003, at_limit: 0, closed: 43981, swept: 2389 }
storm 5 with rests: Tally { checksum: 4901986417290915346, at_limit: 0, closed: 186867, swept: 352 }
storm 6 with rests: Tally { checksum: 15600658675850318632, at_limit: 13276, closed: 0, swept: 2306 }
storm 7 with rests: Tally { checksum: 9707562349286192828, at_limit: 7, closed: 119138, swept: 1374 }
storm 8 with rests: Tally { checksum: 13143342798148722215, at_limit: 0, closed: 19674, swept: 2311 }
