# sidestep
Predicts when moving disks will touch, and finds the velocity closest to a preferred one that avoids them all for a chosen time.
