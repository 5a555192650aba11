at the limit, on 16 addresses: Tally { checksum: 225639603445825004, at_limit: 1, closed: 0, swept: 16 }
none expired, on 16 addresses: Tally { checksum: 1459993776761048562, at_limit: 0, closed: 0, swept: 16 }
table full, on 16 addresses: Tally { checksum: 7299968893653529060, at_limit: 0, closed: 0, swept: 0 }
at the limit, on 4 addresses: Tally { checksum: 11543206405050115641, at_limit: 1, closed: 0, swept: 16 }
none expired, on 4 addresses: Tally { checksum: 9138679597034522768, at_limit: 0, closed: 0, swept: 16 }
table full, on 4 addresses: Tally { checksum: 8799909847601796858, at_limit: 0, closed: 0, swept: 0 }
storm 1: Tally { checksum: 5554922108949644544, at_limit: 307137, closed: 32139, swept: 1512 }
storm 2: Tally { checksum: 10251107785269267879, at_limit: 0, closed: 71464, swept: 1714 }
storm 3: Tally { checksum: 15990144914886415440, at_limit: 197, closed: 53646, swept: 1789 }
storm 4: Tally { checksum: 1422144851348385731, at_limit: 0, closed: 43981, swept: 2389 }
storm 5: Tally { checksum: 15584912319473019761, at_limit: 0, closed: 116783, swept: 2378 }
storm 6: Tally { checksum: 2065753666846905445, at_limit: 13276, closed: 0, swept: 2306 }
storm 7: Tally { checksum: 14328346544336415802, at_limit: 120172, closed: 0, swept: 1218 }
storm 8: Tally { checksum: 1062099944574095674, at_limit: 0, closed: 19674, swept: 2311 }
