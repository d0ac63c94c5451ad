# whosees

Composes the address windows between a board's cores, bridges and devices, and finds where a buffer
appears to each of them.
