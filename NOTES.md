# Notes

## Open questions about the spec
- **Can a fossil in cuttings have fallen across a fault?** The spec speaks only of *younger* fossils
  falling, so a find in cuttings always sets a minimum age in its own stretch. Under a thrust, an
  *older* fossil could fall from above the fault. The specialist has to mark that find as displaced.
  Nothing warns them: the stretch can be `consistent` though its minimum is too old, and `MATCH` then
  leaves that rock out of a search for its true age.
- **Does "increase" allow equal ages?** We took the stricter reading. A species' range includes its
  youngest age and leaves out its oldest, so a species that died out at 66 Ma never lived beside one
  that appeared at 66 Ma, and ranges that only touch don't match.
- **What happens to a committed interpretation when more is loaded?** It stays as it was committed,
  since a new sample or a revised range could contradict it. The next commit takes them in. Until
  then, to keep rule 5, a search of what's committed lists any rock drilled since as `uncommitted`.
  If a revised range has loosened one of a well's bounds, it lists that well as `outdated`, and
  refuses to start from it. The alternative is to search such commits as they stand, which would
  compare ages from different ranges. `AGE` and `PROFILE` show an outdated commit with no warning.
- **Are samples shared between specialists?** We read "their own" as no. Each specialist has their
  own species, wells and samples, as well as their own interpretation.
- **How much memory may one specialist's sessions hold?** There's no limit on their number, and each
  one's cursors can hold tens of megabytes, so one specialist can use it all up. Everyone's queries
  and writes then get `down`, and a session whose own cursors or drafts need more can be closed,
  which loses its marks. A limit on each specialist's sessions or unread rows would prevent that.

## Rules that must always hold
1. Between two faults, what I've committed always leaves room for ages that increase with depth.
2. A find that I marked as displaced never constrains an age.
3. Every age bound names the sample and species that set it, and is as tight as my finds allow.
   Cuttings never set a maximum age, and no bound reaches across a fault.
4. The finds that I loaded never change.
5. A search never leaves out a depth that could be as old as the one I asked about.
6. Nobody else sees or changes my work, and no other session sees my marks until I commit them.
7. What the server confirmed as saved survives a crash, and one commit never silently overwrites
   another. What's committed changes only by a commit of that well, made from its latest revision.

## Other rules
- A sample may have no finds, and a species that's named twice in one counts once. Its species have
  to be loaded first.
- Nothing that's loaded can be deleted. To set a mistaken sample aside, displace its finds.
- Wells are committed one at a time. A commit uses all that's loaded at that moment, even what
  another session loaded after this one last looked. Only the latest commit is kept.
- A refused commit leaves the session's marks as they were.
- If several finds give the same bound, a minimum names the shallowest and a maximum the deepest. If
  those are at one depth, a minimum names the first and a maximum the last, in the ASCII order of
  their samples' names and then their species'. The order of loading doesn't matter.
- `CONTRADICTIONS` doesn't list every pair. It pairs each find with the one that contradicts it most
  from above and from below, so every find that's involved is named.
- `MATCH` refuses depths that cross a fault, and doesn't search the well that it starts from. Rock
  with no bounds matches everything.
- A line can have 65,536 bytes, and a fetch can ask for 10,000 rows. A first line of over 1,024 bytes
  closes the connection with no reply.
- A connection is closed after 30 seconds of silence before it signs in, or 8 hours after, or if one
  request takes over a minute to arrive. Its uncommitted marks are lost, as they are at a restart.
