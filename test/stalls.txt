at the limit, on 16 addresses: Tally { checksum: 16801773136154395944, at_limit: 1, closed: 0, swept: 16 }
none expired, on 16 addresses: Tally { checksum: 2344308278648980716, at_limit: 0, closed: 0, swept: 16 }
table full, on 16 addresses: Tally { checksum: 11721541403093172096, at_limit: 0, closed: 0, swept: 0 }
at the limit, on 4 addresses: Tally { checksum: 7660436442783693038, at_limit: 1, closed: 0, swept: 16 }
none expired, on 4 addresses: Tally { checksum: 18284752257474539504, at_limit: 0, closed: 0, swept: 16 }
table full, on 4 addresses: Tally { checksum: 17636785002382759572, at_limit: 0, closed: 0, swept: 0 }
storm 1: Tally { checksum: 7385019372466930282, at_limit: 307137, closed: 32139, swept: 1512 }
storm 2: Tally { checksum: 563905422826396988, at_limit: 0, closed: 71464, swept: 1714 }
storm 3: Tally { checksum: 7350172193241711826, at_limit: 197, closed: 53646, swept: 1792 }
storm 4: Tally { checksum: 5142042747169907307, at_limit: 0, closed: 43981, swept: 2389 }
storm 5: Tally { checksum: 15051950430242700698, at_limit: 0, closed: 116783, swept: 2378 }
storm 6: Tally { checksum: 12039398158698237819, at_limit: 13276, closed: 0, swept: 2306 }
storm 7: Tally { checksum: 18411767045597436952, at_limit: 120172, closed: 0, swept: 1218 }
storm 8: Tally { checksum: 4682403399697293766, at_limit: 0, closed: 19674, swept: 2311 }
