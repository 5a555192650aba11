one of 600 ports expires: Tally { checksum: 3901329651855301480, at_limit: 0, closed: 0, swept: 16 }
one of 600 ports is closed: Tally { checksum: 10770302785140915366, at_limit: 0, closed: 1, swept: 0 }
one of 64512 ports expires: Tally { checksum: 1053642526060915603, at_limit: 0, closed: 0, swept: 16 }
one of 64512 ports is closed: Tally { checksum: 5359503727692649200, at_limit: 0, closed: 1, swept: 0 }
one socket is swept: Tally { checksum: 796948988383702848, at_limit: 0, closed: 100000, swept: 100000 }
storm 1 of sockets: Tally { checksum: 5831353640656265444, at_limit: 260518, closed: 0, swept: 1742 }
storm 2 of sockets: Tally { checksum: 16018416207208496577, at_limit: 0, closed: 7113, swept: 1008 }
storm 3 of sockets: Tally { checksum: 12595057152186106141, at_limit: 53621, closed: 100, swept: 1984 }
storm 4 of sockets: Tally { checksum: 16433886561416839864, at_limit: 0, closed: 22535, swept: 2600 }
storm 5 of sockets: Tally { checksum: 9063664759180888658, at_limit: 0, closed: 186867, swept: 352 }
storm 6 of sockets: Tally { checksum: 6267796322732276238, at_limit: 0, closed: 0, swept: 1894 }
storm 7 of sockets: Tally { checksum: 658665591005213808, at_limit: 9, closed: 119138, swept: 1374 }
storm 8 of sockets: Tally { checksum: 12807934776522227696, at_limit: 179355, closed: 33706, swept: 2007 }
