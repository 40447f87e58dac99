line,hour,planned_a
Coast,2027-01-08T12:00:00Z,1300
Coast,2027-01-08T13:00:00Z,1300
Valley,2027-01-08T12:00:00Z,-550
