# contour
A monotone priority queue in a fixed pool of chunks, and a search that uses it to find how far a missing walker could have gone.
