# whodu: who is using the disk

Makes up a community server's disk, and lists it.
