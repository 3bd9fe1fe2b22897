# Notes

## Open questions about the spec
- **Should generous giving ever outrank being asked least recently?** The spec asks for both, but is
  exact only about the second. So that comes first, and recent giving decides between households that
  were last asked at the same time, or never. The elder sees both, and may spare any household.
- **How is generosity measured?** Mats, barkcloth and food share no measure, so each piece counts as one.
- **When are two offers equally suitable?** Here, when both are of the kind, at least the size, and in
  time. So a closer size doesn't put a household ahead of its turn.
- **Is a household asked for all that it offers before the next is asked for anything?** Here it isn't.
  Each piece in a proposal counts as asking that household, so the next piece goes to the next in turn.

## Rules that must always hold
1. Smaller pieces, or another kind, never stand in for what's needed unless the elder has allowed it.
2. An item is promised to only one occasion, and only by the household that offered it.
3. Nothing is proposed, asked for or promised unless it can arrive in time.
4. Between equally suitable offers, the household asked least recently comes first.
5. No household sees another's offers or answers. An elder sees only those that are proposed or asked
   for, for an occasion in their charge.
6. What's shown as lacking is the truth: only whole, promised gifts count, and nobody is asked for
   something that's already covered.
