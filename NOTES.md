# Notes

## Open questions about the spec
- **Can a fossil in cuttings have fallen across a fault?** The spec speaks only of *younger* fossils
  falling, so a find in cuttings always sets a minimum age in its own stretch. Under a thrust, an
  *older* fossil could fall from above the fault. The specialist has to mark that find as displaced.
- **Does "increase" allow equal ages?** We took the stricter reading. A species' range includes its
  youngest age and leaves out its oldest, so a species that died out at 66 Ma never lived beside one
  that appeared at 66 Ma, and ranges that only touch don't match.
- **What happens to a committed interpretation when more is loaded?** It stays as it was committed,
  since a new sample or a revised range could contradict it. The next commit takes them in.
- **Are samples shared between specialists?** We read "their own" as no. Each specialist has their
  own species, wells and samples, as well as their own interpretation.

## Rules that must always hold
1. Between two faults, what I've committed always leaves room for ages that increase with depth.
2. A find that I marked as displaced never constrains an age.
3. Every age bound names the sample and species that set it, and is as tight as my finds allow.
   Cuttings never set a maximum age, and no bound reaches across a fault.
4. The finds that I loaded never change.
5. A search never leaves out a depth that could be as old as the one I asked about.
6. Nobody else sees or changes my work, and no other session sees my marks until I commit them.
7. What the server confirmed as saved survives a crash, and one commit never silently overwrites
   another.
