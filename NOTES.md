# Notes

## Rules that must always hold
1. Between two faults, what I've committed always leaves room for ages that increase with depth.
2. A find that I marked as displaced never constrains an age, and no find is ever both picked and
   displaced.
3. Every age bound names the sample and species that set it, and is as tight as my finds allow.
   Cuttings set a maximum age only through a find that I've picked, and no bound reaches across a
   fault.
4. The finds that I loaded never change.
5. A search never leaves out a depth that could be as old as the one I asked about. It takes the
   finds that I haven't displaced, and my picks, on trust, but never a commit that the well's finds
   and ranges now contradict.
6. Specialists share no species, wells or samples. Nobody else sees or changes my work, and no other
   session sees my marks until I commit them.
7. What the server confirmed as saved survives a crash, and one commit never silently overwrites
   another. Whatever is loaded or revised later, what's committed changes only by a commit of that
   well, made from its latest revision.
8. I never hold more sessions or unread rows than my limits, even when my sessions ask at the same
   moment.
9. Whether I get `ERR full` from those limits depends only on what my own sessions hold now, so what
   I've given back, I can use again. However much a dropped connection had sent ahead, it stops
   counting within seconds of a reset, or after an ordinary close, once its one running request has
   finished.
10. A refusal at those limits, or of a mark, a `MERGE` or a `COMMIT`, leaves my sessions as they were,
    with all their marks and cursors. That holds even if it's for want of memory.
11. `PICKTOPS` picks exactly the tops that `LIST TOPS` would call `open` between those depths. It
    changes no other mark, and never makes a consistent stretch contradictory.
12. After a `MERGE` that gets `OK`, my marks have each of my changes, and are otherwise the latest
    commit's.

## Other rules
- A range includes its youngest age and leaves out its oldest. So a species that died out at 66 Ma
  never lived beside one that appeared at 66 Ma, and ranges that only touch don't match.
- A sample may have no finds, and a species that's named twice in one counts once. Its species have
  to be loaded first.
- Nothing that's loaded can be deleted. To set a mistaken sample aside, displace its finds.
- If several finds give the same bound, a minimum names the shallowest and a maximum the deepest. If
  those are at one depth, a minimum names the first and a maximum the last, in the ASCII order of
  their samples' names and then their species'. The order of loading doesn't matter.
- A pick never decides which find is a species' top, even among the samples at one depth.
- A commit uses all that's loaded at that moment, even what another session loaded after this one
  last looked. Only a well's latest commit is kept.
- `AGE` and `PROFILE` still show an outdated commit, with no warning. If it's both loosened and
  contradicted, a search's refusal says that a range has been revised.
- A `COMMITTED` query for a depth below the commit's gets `ERR bad the last commit ends at` that
  commit's depth, whether or not the well has been drilled deeper.
- Making a mark that's already there, such as a second `PICK`, still counts as beginning to mark the
  well, so it can lead to `ERR conflict`.
- A session is still marking a well after `MERGE`, even if it has no changes left, so a later commit
  by another session means another `MERGE`.
- A `MERGE` with too many faults gets `ERR full` even if a find would also be both picked and
  displaced. Of several such finds, a refusal names the first by sample and then species.
- A mark, `PICKTOPS` or `MERGE` gets `ERR down` once 70% of the server's memory is in use, however
  little it needs. A session with an open cursor can't begin to mark another well above 60%.
  `ROLLBACK` always works.
- `CONTRADICTIONS` doesn't list every pair. It pairs each find with the one that contradicts it most
  from above and from below, so every find that's involved is named.
- `MATCH` refuses depths that cross a fault, and doesn't search the well that it starts from. Rock
  with no bounds matches everything.
- A query that would pass several limits is told of the first: the session's cursors, the session's
  rows, the specialist's rows, and then the specialist's bytes. A cursor with no rows can be opened
  at any limit but the first.
- Rows stop counting as soon as their `FETCH` is carried out, even if its reply hasn't been read.
- A line can have 65,536 bytes, and a fetch can ask for 10,000 rows. A first line of over 1,024 bytes
  closes the connection with no reply.
- A connection is closed after 30 seconds of silence before it signs in, or 8 hours after, or if one
  request takes over a minute to arrive, or it reads none of a reply for a minute. Its uncommitted
  marks are lost, as they are at a restart.
