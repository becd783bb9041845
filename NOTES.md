# Notes

## Open questions about the spec
- **Is a swing ever right?** An antenna can always avoid one by waiting at its stop and losing the
  rest of the pass. We take "another starting position would avoid it" to mean one from which the
  whole pass can be followed. If there's none, the plan swings only to save time on the air.
- **Where is the antenna to begin with?** The spec doesn't list that among the inputs, but without it
  nobody can say whether the antenna will be parked in time. So the controller passes it.
- **How far off is a gap?** The spec doesn't say, and it depends on the antenna. So the controller
  passes a pointing tolerance.

## Rules that must always hold
1. No command drives my rotator past its stops.
2. No command asks my rotator to move faster than it can.
3. I never miss a pass, however short and low it is.
4. My antenna never swings around in mid-pass if another starting position would have avoided it.
5. Whenever my antenna will be off the satellite, the plan tells me beforehand.
6. I never get a plan from elements that are too old, or from numbers that make no sense.
7. The angles and the frequency corrections are right, within the limits of the orbit model.
