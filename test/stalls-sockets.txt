one of 600 ports expires: Tally { checksum: 18235661637661660919, at_limit: 0, closed: 0, swept: 16 }
one of 600 ports is closed: Tally { checksum: 7051327895627639402, at_limit: 0, closed: 1, swept: 0 }
one of 64512 ports expires: Tally { checksum: 11530012465530959187, at_limit: 0, closed: 0, swept: 16 }
one of 64512 ports is closed: Tally { checksum: 8509185369673492024, at_limit: 0, closed: 1, swept: 0 }
one socket is swept: Tally { checksum: 796948988383702848, at_limit: 0, closed: 100000, swept: 100000 }
storm 1 of sockets: Tally { checksum: 10373148633223293745, at_limit: 260436, closed: 0, swept: 1742 }
storm 2 of sockets: Tally { checksum: 1844249020850885922, at_limit: 0, closed: 7113, swept: 1182 }
storm 3 of sockets: Tally { checksum: 9017607275790526744, at_limit: 53621, closed: 100, swept: 1984 }
storm 4 of sockets: Tally { checksum: 587377504022746134, at_limit: 0, closed: 22535, swept: 2600 }
storm 5 of sockets: Tally { checksum: 13160882688099036681, at_limit: 0, closed: 186867, swept: 352 }
storm 6 of sockets: Tally { checksum: 10485465160192287219, at_limit: 0, closed: 0, swept: 1894 }
storm 7 of sockets: Tally { checksum: 327373003998374202, at_limit: 7, closed: 119138, swept: 1374 }
storm 8 of sockets: Tally { checksum: 15347299517090490474, at_limit: 179355, closed: 33706, swept: 2007 }
