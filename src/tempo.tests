expect cliff_meters(17, 72) == 1204
expect cliff_meters(16, 64) == 1275

// This one is 3612.5 m away.
expect cliff_meters(51, 72) == 3613
