every port rests: Tally { checksum: 18024619460287204640, at_limit: 0, closed: 129024, swept: 0 }
an allowance is renewed: Tally { checksum: 2175881261516185110, at_limit: 0, closed: 129000, swept: 0 }
rests end unswept: Tally { checksum: 14943646925248302598, at_limit: 0, closed: 3000, swept: 0 }
one of 600 ports is closed: Tally { checksum: 7051327895627639402, at_limit: 0, closed: 1, swept: 0 }
storm 1 with rests: Tally { checksum: 10207225758955998211, at_limit: 260436, closed: 0, swept: 1630 }
storm 2 with rests: Tally { checksum: 437521039630405260, at_limit: 0, closed: 71464, swept: 1714 }
storm 3 with rests: Tally { checksum: 9017607275790526744, at_limit: 53621, closed: 100, swept: 1984 }
storm 4 with rests: Tally { checksum: 14740948453241655504, at_limit: 0, closed: 43981, swept: 2389 }
storm 5 with rests: Tally { checksum: 4746617082461760285, at_limit: 0, closed: 186867, swept: 352 }
storm 6 with rests: Tally { checksum: 2373454902458621185, at_limit: 13276, closed: 0, swept: 2306 }
storm 7 with rests: Tally { checksum: 12902621380463590100, at_limit: 7, closed: 119138, swept: 1374 }
storm 8 with rests: Tally { checksum: 13979310726686379423, at_limit: 0, closed: 19674, swept: 2311 }
