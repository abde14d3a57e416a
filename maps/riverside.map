# Three groups of commuters, a river with two bridges, and some two-way streets.
title Riverside: which road would you close?

place Hilltop:  0, 3
place Orchard:  0, 0
place Market:   3, 3
place Ferry:    3, 0
place Campus:   6, 3
place Downtown: 6, 0

road Hill Street:  Hilltop <-> Orchard: 6 + n/50
road High Street:  Hilltop -> Market:   2 + 0.08 n
road Orchard Road: Orchard -> Ferry:    24 + n/200
road Market Lane:  Market <-> Ferry:    1 + n/200
road Long Bridge:  Market -> Campus:    26 + n/200
road Old Bridge:   Ferry -> Downtown:   3 + 0.0002 n^2
road College Road: Campus <-> Downtown: 3 + n/100

commuters Hilltop -> Downtown: 300
commuters Orchard -> Campus: 80
commuters Hilltop -> Campus: 40
