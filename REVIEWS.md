# Reviews

## 2027-01-08, at f22126e
**No bug was found.**

### What was tried
All of it ran against the built server.

- 180,000 random requests from four sessions of two specialists, with kills in between, against a new
  model of README.md's and NOTES.md's rules. The wells were a few centimetres deep, so ties, touching
  ranges and finds at a fault were common. Every answer agreed.
- Odd numbers and names, bad UTF-8, lines at and over the limit, requests cut off before their
  newline, wrong tokens, the 33rd session, the 17th cursor and the 101st fault.
- Eight sessions picking, merging and committing one well through 20 kills and shutdowns. All 2,892
  picks whose commits were confirmed were kept.
- A million picked finds with long names, in 200,000 samples and 20 wells of 100 faults. No request
  on its own took over about 2 s. Bob's queries were answered within 0.2 s while Ann ran 30 searches
  or 30 commits at once, though a write of his waited 4.5 s behind the commits.
- Too little memory, a disk that refuses writes, two servers on one folder, and data that was linked,
  damaged, cut short, moved or replaced.

### For the owner to decide
README.md or NOTES.md allows each of these, but each could hurt a user. Cases 2 to 5 begin with
`SPECIES Old 60 70`, `SPECIES Young 10 20`, `WELL v 1000` and `WELL w 1000`.

1. **Ann's marks can cost Bob his session.** With `STET_MEMORY=400M`, each had committed a well `w`
   with 50,000 picks and names of 64 characters. Bob had an uncommitted fault in another well. Ann
   sent one `FAULT w 7` on each of 20 sessions, and the last was reset. Bob's `AGE w 5` and `COMMIT w`
   then got `ERR down`, and his `FAULT w 50` reset his connection, which loses his marks. In a second
   run so did `UNFAULT w 50`, which had just got `ERR missing`. Should a mark that doesn't fit get
   `ERR down`? And should uncommitted marks still count toward no limit?
2. **A pick outlives the reason for it.** Send `SAMPLE v v1 100 core Old`,
   `SAMPLE w w2 600 cuttings Young` and `PICKTOPS w 0 1000`. Then load
   `SAMPLE w w1 200 cuttings Young`, and pick the tops again. `LIST TOPS w` shows only w1, but w2 is
   still picked, so `MATCH v 100 100` leaves out 200.01 to 600 m. Among hundreds of picks, no list
   says which are no longer tops. Should one?
3. **A search of commits doesn't warn of a later sample that contradicts one.** Load
   `SAMPLE v v1 100 core Young` and `SAMPLE w w1 200 cuttings Old`, commit both wells, and load
   `SAMPLE w w2 600 core Young`. `MATCH v 100 100 COMMITTED` gives only `match w 0.00 199.99 - -`,
   though w has a core with that very species at 600 m. Without `COMMITTED`, w is `contradictory`.
   A deeper well or a loosened range gets a row that says so. Should new finds?
4. **`AGE … COMMITTED` doesn't warn that a commit is outdated.** After case 3 and `SPECIES Old 5 70`,
   `AGE w 600 COMMITTED` still gets `OK 60:w1:Old - consistent`. The owner has accepted this before.
5. **A fossil that fell across a thrust hides a match.** Send `SAMPLE v v1 100 core Young`,
   `SAMPLE w w1 400 cuttings Old`, `SAMPLE w w2 600 cuttings Old Young` and `FAULT w 500`. Nothing is
   contradictory, and `MATCH v 100 100` leaves out w from 600 m down. The owner has accepted this too.
6. **If two sessions move one fault, a merge keeps both.** From a committed fault at 500 m, one moved
   it to 510 m, and the other to 520 m and committed. `MERGE` gets `OK` and gives both faults, as its
   rule says, with no sign that the sessions disagreed.

### Seen in the store's library
These come of handling the data's files or of a very heavy load, so they aren't counted as bugs.

- Just after the data folder was moved or replaced under a running server, a `COMMIT` got `OK 1`, and
  wasn't there after a restart on the old path. A write three seconds later got `ERR down`.
- After a kill, a journal that was cut in half opened with 82 of its 200 species, and only a line in
  the log. After a clean stop, the server refused to open it.
- Committing the well of case 1 eighty times in 21 s grew 30 MB of data to 3.3 GB on disk. That had
  fallen to 1.7 GB after 40 idle seconds.

## 2027-01-08, a second look, at e65f0c0
**One bug was found.** It loses no data, and refuses only the specialist who runs into it.

### Bug: a dropped connection can go on counting toward a specialist's limits for minutes
Ann has `SPECIES x0 10 20` to `SPECIES x19999 10 20`, and wells `w0` to `w19` of 1,000 m. Each well
has cuttings at every metre from 0 to 999, all with `x0` to `x49`. She starts a script that sends a
batch of searches, and stops it a second later, which resets its connections.

- **Sessions.** Each of 32 sessions sends the 50 lines `MATCH w0 0 0` to `MATCH w0 49 49` in one
  write, and is reset. Her next `AUTH` should get `OK ann`. It got
  `ERR full a specialist can have 32 sessions` for 164 s, though she had no connection open.
- **Rows.** Sessions A, B and C open `LIST SPECIES` 12, 12 and 1 times. B sends 1,000 such searches
  in one write, and is reset. C's `LIST WELLS` should get `OK 2 20`. It got
  `ERR full a specialist's cursors can hold 500000 rows` for 80 s. With 100 searches that lasted
  29 s, and with one it didn't happen.

README.md says that "a session and its rows stop counting when its connection ends", and rule 9 in
NOTES.md says that only what her sessions hold now counts.

### What else was tried
All of it ran against the built server, and kept to README.md and NOTES.md.

- Data from three earlier builds, after a kill and after a clean stop, and going back to those builds
  before and after committing a pick.
- 100,000 species, 200,000 samples in one well, a commit of 100,000 intervals, and 999 wells of 100
  faults. No query or commit took over 0.3 s.
- Repeated samples, racing commits, merges and queries while a disk sync took 3 s or 40 s, or failed.
  Nothing was confirmed or shown before it was on disk.
- The 30 s and 60 s timeouts on the real clock, trickled lines, half-closed connections, CR LF, and
  15,000 silent strangers. The 8-hour timeout wasn't tried.
- 30,000 rounds of conflict, merge, commit and a reset connection, which leaked no memory or session.
- Odd `TOKENS`, two tokens for one name, and names such as `COMMITTED`, `OK` and `core`.

### More for the owner to decide
The rules allow each of these. Cases 7 to 11 begin as cases 2 to 5 do.

7. **A search of commits doesn't warn of a revised range that contradicts one.** Load `SPECIES X 5 30`,
   `SAMPLE v v1 100 core Old` and `SAMPLE w w1 600 core Young X`, commit both wells, and send
   `SPECIES X 60 70`. `MATCH v 100 100 COMMITTED` leaves out w down to 600 m. X set no bound, so w
   isn't `outdated`, and unlike case 3, `LIST WELLS` shows no change either.
8. **Displacing a top that fell makes a deeper find the top.** Send `SAMPLE v v1 100 core Old`,
   `SAMPLE w w1 200 cuttings Young`, `SAMPLE w w2 600 cuttings Young` and `DISPLACE w w1 Young`. Then
   w2 is `open`, `PICKTOPS w 0 1000` picks it, and `MATCH v 100 100` leaves out w down to 600 m.
   Should a top under a displaced find of its species be passed over?
9. **A `COMMIT` that's retried on a new connection succeeds without the marks.** Send
   `SAMPLE w w1 200 cuttings Old` and `DISPLACE w w1 Old`, restart, and send `COMMIT w`. It gets `OK 1`,
   just as it would have before, and commits no marks.
10. **A commit takes in finds that its session never saw.** After `SAMPLE v v1 100 core Young`, all of
    w matches v at 100 m. Another session loads `SAMPLE w w1 200 cuttings Old`. The first one's
    `COMMIT w` gets `OK 1`, and that commit rules w out from 200 m down.
11. **A mistyped well is there for good.** After `WELL ww 1000` and `WELL w 10000`, a search from v
    matches all of ww, and w down to 10,000 m. Neither can be taken back.
12. **A client that sends a large batch before it reads is cut off, and loses its marks.** 100,000
    `AGE` lines or 300,000 `PICK` lines with long names stalled, and were reset after a minute. So was
    a client that read a large `FETCH` at 5 rows a second. 10,000 `AGE` lines, 100,000 `PICK` lines
    and 30 rows a second were fine.
13. **Ann's saved data can stop Bob's writes, well within her quotas.** With `STET_MEMORY=400M`, she
    loaded 82 wells of 5,000 finds with long names, and committed their tops. Her `AGE` and Bob's
    first `WELL` then got `ERR down`, and still did after a restart. Nothing can be deleted, so it
    took a restart with more memory. No data was lost.
