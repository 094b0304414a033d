# zones
Finds a parcel's delivery zone among a courier's address ranges.
