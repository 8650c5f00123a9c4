# Notes

## Open questions
- **What does the real sounder send?** SPEC.md gives no format, and there are no recordings. Strengths are taken to be 0 to 255, already corrected for range, with depths counted from the transducer. Every threshold here needs a trial at sea.
- **Should fish be shown while the depth is unknown?** They aren't, since a faint echo could then be the seabed itself. So no school is reported over water that's deeper than the sounder's range.
- **How long is a school, and how steep is a drop-off?** A ping has no position or speed, so both are measured against time, and not against distance.

## Rules that always hold
1. Every ping gets exactly one depth answer, in order.
2. When the bottom is lost, I'm told that the depth is unknown. An old depth is never passed off as current.
3. Nothing at or below the seabed is shown as fish.
4. The false second bottom is never given as the depth when the real one shows above it, at least as strongly.
5. The bubbles under the surface are never shown as the seabed, or as fish.
6. A drop-off is a real change between two depths that were measured.
