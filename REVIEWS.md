# Reviews

## 2027-01-08, at f22126e
**No bug was found.**

### What was tried
All of it ran against the built server.

- 180,000 random requests from four sessions of two specialists, with kills in between, against a new
  model of README.md's and NOTES.md's rules. The wells were a few centimetres deep, so ties, touching
  ranges and finds at a fault were common. Every answer agreed.
- Odd numbers and names, bad UTF-8, lines at and over the limit, requests cut off before their
  newline, wrong tokens, the 33rd session, the 17th cursor and the 101st fault.
- Eight sessions picking, merging and committing one well through 20 kills and shutdowns. All 2,892
  picks whose commits were confirmed were kept.
- A million picked finds with long names, in 200,000 samples and 20 wells of 100 faults. No request
  on its own took over about 2 s. Bob's queries were answered within 0.2 s while Ann ran 30 searches
  or 30 commits at once, though a write of his waited 4.5 s behind the commits.
- Too little memory, a disk that refuses writes, two servers on one folder, and data that was linked,
  damaged, cut short, moved or replaced.

### For the owner to decide
README.md or NOTES.md allows each of these, but each could hurt a user. Cases 2 to 5 begin with
`SPECIES Old 60 70`, `SPECIES Young 10 20`, `WELL v 1000` and `WELL w 1000`.

1. **Ann's marks can cost Bob his session.** With `STET_MEMORY=400M`, each had committed a well `w`
   with 50,000 picks and names of 64 characters. Bob had an uncommitted fault in another well. Ann
   sent one `FAULT w 7` on each of 20 sessions, and the last was reset. Bob's `AGE w 5` and `COMMIT w`
   then got `ERR down`, and his `FAULT w 50` reset his connection, which loses his marks. In a second
   run so did `UNFAULT w 50`, which had just got `ERR missing`. Should a mark that doesn't fit get
   `ERR down`? And should uncommitted marks still count toward no limit?
2. **A pick outlives the reason for it.** Send `SAMPLE v v1 100 core Old`,
   `SAMPLE w w2 600 cuttings Young` and `PICKTOPS w 0 1000`. Then load
   `SAMPLE w w1 200 cuttings Young`, and pick the tops again. `LIST TOPS w` shows only w1, but w2 is
   still picked, so `MATCH v 100 100` leaves out 200.01 to 600 m. Among hundreds of picks, no list
   says which are no longer tops. Should one?
3. **A search of commits doesn't warn of a later sample that contradicts one.** Load
   `SAMPLE v v1 100 core Young` and `SAMPLE w w1 200 cuttings Old`, commit both wells, and load
   `SAMPLE w w2 600 core Young`. `MATCH v 100 100 COMMITTED` gives only `match w 0.00 199.99 - -`,
   though w has a core with that very species at 600 m. Without `COMMITTED`, w is `contradictory`.
   A deeper well or a loosened range gets a row that says so. Should new finds?
4. **`AGE … COMMITTED` doesn't warn that a commit is outdated.** After case 3 and `SPECIES Old 5 70`,
   `AGE w 600 COMMITTED` still gets `OK 60:w1:Old - consistent`. The owner has accepted this before.
5. **A fossil that fell across a thrust hides a match.** Send `SAMPLE v v1 100 core Young`,
   `SAMPLE w w1 400 cuttings Old`, `SAMPLE w w2 600 cuttings Old Young` and `FAULT w 500`. Nothing is
   contradictory, and `MATCH v 100 100` leaves out w from 600 m down. The owner has accepted this too.
6. **If two sessions move one fault, a merge keeps both.** From a committed fault at 500 m, one moved
   it to 510 m, and the other to 520 m and committed. `MERGE` gets `OK` and gives both faults, as its
   rule says, with no sign that the sessions disagreed.

### Seen in the store's library
These come of handling the data's files or of a very heavy load, so they aren't counted as bugs.

- Just after the data folder was moved or replaced under a running server, a `COMMIT` got `OK 1`, and
  wasn't there after a restart on the old path. A write three seconds later got `ERR down`.
- After a kill, a journal that was cut in half opened with 82 of its 200 species, and only a line in
  the log. After a clean stop, the server refused to open it.
- Committing the well of case 1 eighty times in 21 s grew 30 MB of data to 3.3 GB on disk. That had
  fallen to 1.7 GB after 40 idle seconds.
