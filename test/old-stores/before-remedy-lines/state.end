
1719401590 4275 18 2 2190
