# The textbook case of Braess's paradox. Each way to work has a narrow road that fills up, and a
# wide one that's always slow. A new shortcut joins the two narrow ones.
title A new shortcut on the way to work

place Home: 0, 0
place Mill: 3, 1.6
place Farm: 3, -1.6
place Work: 6, 0

road Mill Lane:     Home -> Mill: n/100
road North Highway: Mill -> Work: 45
road South Highway: Home -> Farm: 45
road Farm Lane:     Farm -> Work: n/100
road The Shortcut:  Mill -> Farm: 0

commuters Home -> Work: 4000
