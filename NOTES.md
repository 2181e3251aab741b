# Notes

## Open questions
- Does "a volume" to fit mean the label's, or the label's with air above it? A bottle that's full to
  the lip can't be closed, so the cavity is fitted to the label plus a headspace that the designer
  chooses. A headspace of 0% fits the label alone.
- Does the minimum wall cover the neck? It does here. Fitting can't change the neck, so a minimum
  that's thicker than the neck's wall is refused.

## Rules that must always hold
1. Fitting the cavity never changes the outside of my bottle.
2. After a fit, no wall is thinner than my minimum, measured straight through the glass in any
   direction. That includes the base, a sloping shoulder and the narrow side of an oval.
3. After a fit, either the bottle holds the volume, or I'm told how much is missing.
4. Every size in the range has exactly my neck.
5. The fill line is where the label's volume really comes to.
6. No key gives me a bottle that couldn't exist, such as one whose cavity breaks through the glass.
