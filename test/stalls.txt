at the limit, on 16 addresses: Tally { checksum: 225639603445825004, at_limit: 1, closed: 0, swept: 16 }
none expired, on 16 addresses: Tally { checksum: 1459993776761048562, at_limit: 0, closed: 0, swept: 16 }
table full, on 16 addresses: Tally { checksum: 7299968893653529060, at_limit: 0, closed: 0, swept: 0 }
at the limit, on 4 addresses: Tally { checksum: 3157737222113976230, at_limit: 1, closed: 0, swept: 16 }
none expired, on 4 addresses: Tally { checksum: 10706170234749582318, at_limit: 0, closed: 0, swept: 16 }
table full, on 4 addresses: Tally { checksum: 16637363036177094608, at_limit: 0, closed: 0, swept: 0 }
storm 1: Tally { checksum: 14781159315400283608, at_limit: 307137, closed: 32139, swept: 1512 }
storm 2: Tally { checksum: 17597056875873935702, at_limit: 0, closed: 71464, swept: 1714 }
storm 3: Tally { checksum: 8917295774447800013, at_limit: 197, closed: 53646, swept: 1792 }
storm 4: Tally { checksum: 14588071732916972530, at_limit: 0, closed: 43981, swept: 2389 }
storm 5: Tally { checksum: 4958596536355943175, at_limit: 0, closed: 116783, swept: 2378 }
storm 6: Tally { checksum: 3721533913842227065, at_limit: 13276, closed: 0, swept: 2306 }
storm 7: Tally { checksum: 14935508125932140326, at_limit: 120172, closed: 0, swept: 1218 }
storm 8: Tally { checksum: 1941917730855956608, at_limit: 0, closed: 19674, swept: 2311 }
