one of 600 ports expires: Tally { checksum: 14108813668482896364, at_limit: 0, closed: 0, swept: 16 }
one of 600 ports is closed: Tally { checksum: 3033330586497860966, at_limit: 0, closed: 1, swept: 0 }
one of 64512 ports expires: Tally { checksum: 15038960226858804659, at_limit: 0, closed: 0, swept: 16 }
one of 64512 ports is closed: Tally { checksum: 5362925542759262040, at_limit: 0, closed: 1, swept: 0 }
one socket is swept: Tally { checksum: 796948988383702848, at_limit: 0, closed: 100000, swept: 100000 }
storm 1 of sockets: Tally { checksum: 9364888095003719796, at_limit: 260436, closed: 0, swept: 1742 }
storm 2 of sockets: Tally { checksum: 8479396285173200528, at_limit: 0, closed: 7113, swept: 1008 }
storm 3 of sockets: Tally { checksum: 9731307419817654702, at_limit: 53621, closed: 100, swept: 1984 }
storm 4 of sockets: Tally { checksum: 5835189813691444403, at_limit: 0, closed: 22535, swept: 2600 }
storm 5 of sockets: Tally { checksum: 1965266629927218449, at_limit: 0, closed: 186867, swept: 352 }
storm 6 of sockets: Tally { checksum: 12208437455244750552, at_limit: 0, closed: 0, swept: 1894 }
storm 7 of sockets: Tally { checksum: 15579058046530528546, at_limit: 7, closed: 119138, swept: 1374 }
storm 8 of sockets: Tally { checksum: 3033677576899875859, at_limit: 179355, closed: 33706, swept: 2007 }
