# Seats at Every Size

A terminal chart of how a chamber's seats would be shared among regions at every size.
