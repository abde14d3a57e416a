A new shortcut on the way to work
4,000 commuters, with up to 80 switches a morning. Times are in minutes.

With every road open, traffic settles on morning 51:
  Journey      Drivers   Trip  Route
  Home → Work    4,000  80.00  Mill Lane, The Shortcut, Farm Lane
  Average               80.00

With each road closed in turn:
  Road           Average         Change  Settled on
  Mill Lane        85.00    5.00 longer  morning 1
  North Highway    80.00           none  morning 51  unused when open
  South Highway    80.00           none  morning 51  unused when open
  Farm Lane        85.00    5.00 longer  morning 1
  The Shortcut     65.00  15.00 shorter  morning 26

With The Shortcut closed:
  Journey      Drivers   Trip  Route
  Home → Work    2,000  65.00  Mill Lane, North Highway
  Home → Work    2,000  65.00  South Highway, Farm Lane
  Average               65.00

The Shortcut slows everyone: the average trip is 15.00 minutes longer while it's open.
