# Notes

## Open questions about the spec
- **Is a step, point or touch with the standing foot flagged if it lands on the same square?** Yes, since the foot has to leave the floor to make it.
- **What is a hop with the free foot?** A spring onto that foot. It transfers the weight, and isn't flagged.
- **Does turning on the standing foot count as moving it?** No. A turn during the other foot's point or touch is a swivel, and isn't flagged.
- **Which foot does a phrase require?** The one that bears the weight before count 1, which the teacher chooses. So a phrase that leads with the right foot requires the left.
- **Can both feet bear the weight, or land on one count?** No. A count has one footprint, or is held. There are no half counts, so an "and" takes a count of its own.
- **Can the dancer face a corner?** No. Turns are in quarters, so that a phrase which follows a turn still lands exactly on the grid.

## Rules that must always hold
1. A count is flagged exactly when the foot that bears the weight is asked to step, point or touch. On any other count, that foot stays put or hops.
2. Mirroring twice restores the original exactly.
3. The other side is the same step in a mirror: the other foot, the opposite turns and the same flagged counts.
4. Two phrases join only if the first ends on the foot that the second requires, and the dancer doesn't slide or turn at the join.
5. A printed chart shows every footprint with its count, and writes out every count underneath, flags included.
6. The teacher's work is never silently lost or overwritten.
