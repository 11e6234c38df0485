# Fossil ages

This is a TCP server for specialists who date drilled rock by its microfossils. Each species lived
during a known range of time, so the fossils in a well's samples limit how old its rock can be. The
server works out those limits at every depth, shows where the fossils contradict each other, and
finds the depths in other wells that could be the same age.

You load your own species, wells and samples, which no other specialist can see. One species in one
sample is a *find*. A sample is either a *core*, whose fossils lie where they were buried, or loose
*cuttings*, whose fossils may have fallen from higher in the hole. You then interpret a well with
*marks*: you can set a find aside as displaced, pick one that you trust, or declare a fault. The marks
belong to your connection, or *session*, until you *commit* the well, which saves them with its ages.

Start with [Running it](#running-it) and the examples after it. [The protocol](#the-protocol) lists
every request. [What's proved](#whats-proved) and [What's only tested](#whats-only-tested) say how far
you can rely on the answers.

## Running it

You need Stet to build the server, and Python 3 for the client. To try it, run these in this folder:

    stet build
    TOKENS=ann:ann-0123456789abcdef tmp/main --listen 127.0.0.1:7400 --data "$(mktemp -d)"

Once it says that it's listening, connect from another terminal, and send the `AUTH` line below within
30 seconds. Ctrl-D ends the session. Any other line-based client, such as `nc`, works too.

    python3 client.py 127.0.0.1 7400

For real work, make a secret token, and give the server a folder that you'll keep:

    export TOKENS="ann:$(python3 -c 'import secrets; print(secrets.token_hex(16))')"
    echo "$TOKENS"
    tmp/main --listen 127.0.0.1:7400 --data data

`TOKENS` is a comma-separated list of `name:token` pairs. The data belongs to the name, so a token
can be replaced. The protocol isn't encrypted, so reach it from other machines through a tunnel.

Don't move or replace the folder while the server runs, or a write that got `OK` can be lost. Data
that was saved before there were picks still opens, and its commits have none. Once a pick has been
committed, a build from before then won't start on that data.

## Dating a well and finding its matches

The three examples on this page run in order, on one connection to a server that starts with no data.
Type what follows each `>`. The other lines are the server's replies. Ages are in millions of years,
depths are in metres, and the ranges are only examples.

First sign in, and load two species and two wells:

    > AUTH ann-0123456789abcdef
    OK ann
    > SPECIES M_velascoensis 55.2 61.4
    OK
    > SPECIES A_mayaroensis 66 69.2
    OK
    > WELL north 2000
    OK
    > SAMPLE north n1 1200 core M_velascoensis A_mayaroensis
    OK
    > SAMPLE north n2 1500 cuttings M_velascoensis A_mayaroensis
    OK
    > WELL south 1000
    OK
    > SAMPLE south s1 800 core M_velascoensis
    OK

The two species never lived at the same time, so they can't both be in place in the core n1. A query
with rows replies with a cursor's number and its count of rows, and `FETCH` reads them:

    > CONTRADICTIONS
    OK 1 1
    > FETCH 1 100
    OK 1 0
    north 1200.00 66:n1:A_mayaroensis 1200.00 61.4:n1:M_velascoensis
    > COMMIT north
    ERR contradiction between 0.00 and 2000.00

Set the older fossil aside. You can then date that depth, search for rock that could be the same age
as the core in the south well, and commit:

    > DISPLACE north n1 A_mayaroensis
    OK
    > AGE north 1200
    OK 55.2:n1:M_velascoensis 61.4:n1:M_velascoensis consistent
    > MATCH south 800 800
    OK 2 1 55.2:s1:M_velascoensis 61.4:s1:M_velascoensis
    > FETCH 2 100
    OK 1 0
    match north 0.00 1499.99 - -
    > COMMIT north
    OK 1

## How ages are narrowed

Faults divide a well into *stretches*, and within one, deeper rock is older. Unless a find is marked
as displaced:

- **any find** makes the rock from its depth down at least as old as the species' youngest age
- **a find in a core** also makes the rock from its depth up younger than the species' oldest age.
  One in cuttings doesn't, since it may have fallen from higher in the hole
- **a picked find** is one in cuttings that you vouch is in place. It counts exactly as one in a
  core does, though its sample is still listed as `cuttings`.

A find in cuttings sets its minimum even under a fault. Under a thrust, an *older* fossil may have
fallen from above the fault, and the finds can't show that, so you must displace it. Until you do,
the stretch can be `consistent` with a minimum that's too old, and `MATCH` can leave that rock out.

A bound is written `age:sample:species`, or `-` if there's none. If a minimum reaches a maximum
anywhere in a stretch, the whole stretch is `contradictory`. Otherwise it's `consistent`.

## Dating a well by its tops

A well with only cuttings has no maximum age, so a search can rule out none of it for being too
young. But a species' highest find, its *top*, is seldom one that fell, so pick the tops. Go on
with the same connection:

    > SPECIES A 10 20
    OK
    > SPECIES B 18 30
    OK
    > SPECIES Y 2 18
    OK
    > WELL east 1000
    OK
    > SAMPLE east e1 200 cuttings A
    OK
    > SAMPLE east e2 400 cuttings A B Y
    OK
    > AGE east 300
    OK 10:e1:A - consistent
    > LIST TOPS east
    OK 3 3
    > FETCH 3 100
    OK 3 0
    200.00 e1 A open
    400.00 e2 B open
    400.00 e2 Y clash
    > PICKTOPS east 0 1000
    OK 2 1
    > AGE east 300
    OK 10:e1:A 30:e2:B consistent
    > COMMIT east
    OK 1

Y is passed over, since B shows that the rock at 400 m is too old for it.

**Searches take picks on trust.** If a picked fossil did fall, its maximum can be too young, and
`MATCH` can leave out rock that would have matched. A pick stays when a higher find becomes the top.
Displacing a top makes the next find the top, so if it fell, displace the deeper ones too.

## After a conflict

If another of your sessions commits a well that you're marking, your `COMMIT` is refused. `MERGE`
carries your changes over to that commit. To see that, begin to mark the well again:

    > DISPLACE east e2 Y
    OK

Leave that connection open. In another terminal, run `python3 client.py 127.0.0.1 7400` again, and
commit a fault from this second session, whose lines are shown after `2>`:

    2> AUTH ann-0123456789abcdef
    OK ann
    2> FAULT east 900
    OK
    2> COMMIT east
    OK 2

Then go back to the first session:

    > COMMIT east
    ERR conflict another session has committed revision 2
    > MERGE east
    OK 2
    > LIST MARKS east
    OK 4 4
    > FETCH 4 100
    OK 4 0
    fault 900.00
    displaced e2 Y
    picked e1 A
    picked e2 B
    > COMMIT east
    OK 3

Your *changes* are the differences between your marks and those of the commit that you started from.
So repeating a committed mark is no change, and nor is making one and taking it back. A merge can
leave a stretch contradictory, which `COMMIT` refuses as usual. If two sessions move one fault, a
merge keeps both.

If you picked a find that the latest commit displaced, or the other way round, `MERGE` changes
nothing, and names the first such find: `ERR conflict e2 Y would be both picked and displaced`. Take
your mark back with `UNPICK` or `RESTORE`, and `MERGE` again. Then mark the find as you see fit.

## The protocol

A request is one line of words, and the first must be `AUTH token`. The reply is `OK …` or
`ERR code message`. Ages are in millions of years (0 to 4600, up to 6 places), and depths in metres
(0 to 20000, up to 2). A name is 1 to 64 printable ASCII characters with no space or colon. Case
matters everywhere.

You can send many requests without waiting. They're carried out in order, and each reply is sent as
soon as it's finished. A client that only closes its sending side still gets every reply. A client
must read replies while it sends a large batch, and only what got `OK` is sure to be saved.

| Loading, which is saved at once | |
|-|-|
| `SPECIES name youngest oldest` | Adds a species, or revises its range. |
| `WELL name total-depth` | Adds a well, or deepens it. |
| `SAMPLE well name depth kind species…` | The kind is `core` or `cuttings`. A sample can be sent again, but never changed. |

| Interpreting, which stays in the session until `COMMIT` | |
|-|-|
| `DISPLACE well sample species`, `RESTORE well sample species` | Marks a find as displaced, or takes that back. |
| `PICK well sample species`, `UNPICK well sample species` | Picks a find in cuttings, or takes that back. The pick may make a contradiction, and stays on its find whatever is loaded, revised or faulted later. `DISPLACE` removes it, and `RESTORE` doesn't bring it back. |
| `PICKTOPS well top base` | Picks each top that `LIST TOPS` would call `open` between those depths, including both. They may cross faults and contradictory stretches. The reply is `OK picked passed-over`, whose second number counts the `clash` and `above` tops between them. If it picks nothing, the session is as it was. |
| `FAULT well depth`, `UNFAULT well depth` | Declares a fault, or takes that back. Its depth is the top of a new stretch. |
| `COMMIT well` | Saves the well's marks and ages. The reply is `OK revision`. A `COMMIT` on a new connection has none of the old one's marks. |
| `MERGE well` | Gives the session the latest commit's marks, plus those that it added, less those that it took back. It then starts from that commit. The reply is `OK revision`, with 0 if there's no commit. It saves nothing, and changes nothing if the session isn't marking the well or already starts from that commit. A result with over 100 faults gets `ERR full`. |
| `ROLLBACK well` | Goes back to the well's committed marks. So does disconnecting. |

A query uses the session's marks and all that's loaded now. With `COMMITTED`, it shows the last
commit, or gets `ERR missing` if the well has none. `AGE well depth [COMMITTED]` replies
`OK min max status`. The other queries open a cursor, and reply `OK cursor row-count`:

| Query | Rows |
|-|-|
| `PROFILE well [COMMITTED]` | `stretch top base status`, each followed by its `interval top base min max` rows |
| `CONTRADICTIONS [well]` | `well upper-depth min lower-depth max`, for one well or all of them |
| `MATCH well top base [COMMITTED]` | `match well top base min max` for each interval in another well that could share an age with those depths. Rock that can't be judged is listed as `contradictory well top base`, as `uncommitted well`, or as `uncommitted well top base` if it was drilled after the well's last commit. A well whose commit is outdated is listed as `outdated well`. The reply ends with the `min max` that was searched for. |
| `LIST SPECIES` | `name youngest oldest` |
| `LIST WELLS` | `name total-depth finds revision finds-at-that-revision` |
| `LIST SAMPLES well` | `name depth kind species…` |
| `LIST MARKS well [COMMITTED]` | `fault depth`, then `displaced sample species`, and then `picked sample species` |
| `LIST TOPS well` | `depth sample species state` for each top, by depth and then species |

In each stretch, a species' *top* is its shallowest find that isn't displaced. At one depth a core
comes first, and then the first sample by name. Names go in ASCII order. A top's state is the first
of these that fits:

1. `core`: it's in a core.
2. `picked`: it's picked.
3. `clash`: the minimum at its depth is at least the species' oldest age.
4. `above`: the species has a find that isn't displaced in a higher stretch, so this one may have
   fallen across a fault.
5. `open`.

A commit is *outdated* while a species that sets one of its bounds has a revised range that would
set a looser one. It's also outdated while its own marks would leave any stretch contradictory, given
the well's depth, finds and ranges as they are now. Uncommitted marks play no part, and new finds that
contradict nothing don't outdate it. `MATCH … COMMITTED` rules nothing out by an outdated commit, so
resolve any contradiction and commit the well again.

`FETCH cursor n` replies `OK count rows-left`, and then `count` rows. A cursor's rows are fixed when
it opens. It closes when a fetch leaves no rows, or by `CLOSE cursor`.

So that nobody can crowd out the others, these limits get `ERR full`, which says which one was met:

- A specialist can have 32 sessions. A further `AUTH` is refused, and that connection is closed.
- A session can have 16 cursors, with 250,000 unread rows.
- All of a specialist's cursors can hold 500,000 unread rows, and 50,000,000 bytes of them, counted
  as they'd be sent, without line ends.

A query that's refused opens nothing, and uses no cursor number. Loading, marking, `AGE`, `FETCH`,
`CLOSE`, `MERGE` and `COMMIT` still work at these limits. Rows stop counting once they're fetched or
their cursor is closed, and a session and its rows stop counting when its connection ends.

A dropped connection's unanswered requests may or may not be carried out. A reset is noticed even in
the middle of a request. An ordinary close looks like a client that has only finished sending, so it's
noticed once the request that's running has been answered.

| Error | Meaning |
|-|-|
| `auth` | The first line wasn't a good `AUTH`. The server closes the connection. |
| `bad` | There's no such command, or an argument is malformed or out of range, or `PICK` names a find that's displaced or in a core. |
| `missing` | There's no such well, sample, species, mark, commit or cursor. |
| `exists` | It would change a sample, or shorten a well. |
| `contradiction` | `COMMIT` or `MATCH` needs that stretch to be consistent. |
| `conflict` | Another session committed the well since this one began to mark it. `MERGE`, and `COMMIT` again. From `MERGE`, it means that a find would be both picked and displaced. |
| `outdated` | `MATCH … COMMITTED` can't start from an outdated commit. |
| `full` | A specialist can have 100,000 species, 1,000 wells, 200,000 samples and 1,000,000 finds, and a well 50,000 finds and 100 faults. Sessions and cursors have the limits above. |
| `down` | The server couldn't save it, or is too busy or short of memory. The message says if it may have been saved. |

## When memory runs out

The limits reserve no memory, so a server that's too small for its data and its specialists can still
run out. Its limit is `STET_MEMORY`, as in `STET_MEMORY=2G`, or else the container's or the machine's.
Anyone's queries, marks and writes can then get `ERR down`. Their sessions keep their marks and
cursors, and can try again once rows or marks have been given back. A refused mark doesn't count as
beginning to mark its well. But a session that holds megabytes of rows, or can't get the memory for
its rows or reply, can be closed, and loses its uncommitted marks. What was saved stays saved.

Besides the data and each specialist's unread rows, leave room for what no limit above counts: the
queries that are running, uncommitted marks, and replies that are on their way. A reply can have
megabytes of fetched rows, and is held until its client reads it, or has read nothing for a minute.
One `PICKTOPS` can make 50,000 marks, which take about 13 MB if their names are long. A `MERGE`
needs room for its result beside the session's old marks, and a session keeps the marks of the
commit that it started from, even once there's a later one.

## What's proved

`stet prove` shows that each rule in this section holds for every input. Anything that isn't listed
here is [only tested](#whats-only-tested).

The rules for queries, marks, `PICKTOPS` and `MERGE` are proved of the code that works out the answer.
The proofs take the store's library on trust, and say nothing of a request that panics or runs out of
memory. They rely on each sample lying within its well and each commit covering its depths. That's
proved of a new server and of every write, but isn't checked again when the data is opened.

A *draft* is a session's uncommitted marks for one well.

**Ages** (src/promises.stet, src/state.stet and src/queries.stet)

- A query or a commit dates a well by the session's marks and all of that well's finds, with their
  ranges as they are then. A `COMMITTED` query uses the ages that were saved instead.
- Each bound is set by a find that isn't displaced or beyond a fault, and no other such find gives a
  tighter one. Only a find in a core or a picked one sets a maximum, and the two count alike. A tie
  between depths goes to the shallowest find for a minimum, and the deepest for a maximum.
- A stretch is contradictory exactly when two such finds contradict each other.
- In every committed stretch, the bounds leave room for ages that strictly increase with depth.
- A stretch's intervals cover it, and no bound changes inside one.
- Each contradiction that's found among a well's finds and marks is real.

**Marks and tops** (src/marks.stet, src/marking.stet, src/tops.stet, src/tops_promises.stet,
src/queries.stet and src/session.stet)

- A mark that's refused leaves the session as it was.
- No find is ever both picked and displaced. A mark changes no pick but its own find's, and
  `RESTORE` changes none.
- `LIST MARKS` makes its rows from the session's marks. With `COMMITTED`, it makes them from the last
  commit's, whatever the session's draft, and is refused if there's no commit.
- Each top that's listed is its species' highest find in its stretch that isn't displaced, and has
  the first state that fits. No species that has such a find in a stretch is left out.
- The marks that `PICKTOPS` makes are the session's, plus a pick of each top that `LIST TOPS` would
  call `open` between those depths. They make no consistent stretch contradictory.
- Once it's parsed, `PICKTOPS` is refused exactly when there's no such well or a depth is below it,
  unless the server is busy or short of memory. A refusal leaves the session's marks as they were.

**Merges** (src/marks.stet, src/marking.stet and src/session.stet)

- After a `MERGE` that gets `OK`, a session that was marking the well has each of its changes, and
  otherwise the latest commit's marks, and starts from that commit. Marking and `PICKTOPS` don't
  change which commit a session started from.
- A `MERGE` never begins to mark a well, saves no marks, and changes no other well's.
- A `MERGE` that's refused leaves the session as it was.
- Once it's parsed, it's refused only if there's no such well, the result would have over 100 faults,
  or one side picked a find that the other displaced, unless the server is busy or short of memory.

**Searches** (src/searches.stet, src/outdated.stet, src/promises.stet and src/queries.stet)

- A `MATCH` that's answered has a row for every depth of every other well, except where a consistent
  stretch shows the rock to be too young or too old. That never excludes a depth that could share an
  age with the depths that were asked about, taking the picks, and the finds that aren't displaced,
  on trust. With `COMMITTED`, only the finds and marks of each well's commit set bounds.
- Rock is left out only by bounds that the species' ranges, as they are now, still support.
- A search of commits neither starts from, nor leaves rock out by, a commit that the well's finds and
  ranges now contradict.
- A stretch's match has only depths that could have an age in the range that's searched for.

**Writes** (`State.apply` in src/state.stet, which every write goes through, and src/state_rules.stet)

- No write changes or removes a sample, removes a species, or shortens or removes a well.
- Only a commit of a well changes its committed interpretation, and it adds one to the revision.
- A draft is saved only if it starts from the well's latest revision. If it does, it's refused only
  for a contradiction, unless the store is down.

The store also checks the first of those, and the order of revisions, at every write.

**A specialist's limits** (src/holdings.stet and src/cursors.stet)

- One ledger counts what each session holds. It never has more than 32 sessions, 500,000 rows or
  50,000,000 bytes for one specialist.
- It refuses a session or more rows exactly when that specialist's own total would pass a limit. A
  refusal changes nothing in it, and giving rows back is never refused.
- Whenever a cursor is opened, fetched from or closed, the ledger has accepted exactly the rows and
  bytes that the session's cursors then hold. A cursor that's refused costs no other, and no number.

**Privacy** (src/state_privacy.stet, src/queries_privacy.stet, src/marking_privacy.stet and
src/session.stet)

- A write leaves every other specialist's data as it was.
- What others have stored makes no difference to the answer to a query, a mark or a write, including
  its counts, its order and the words of a refusal.
- A session reads and writes as one specialist. It saves its marks only on a `COMMIT` of their well.

That stops at what everyone shares. How long a reply takes, a `down` from a server that's busy or out
of room, and the limits on connections and wrong tokens can all show that someone else is at work.

## What's only tested

No proof covers these, so they're known to hold only for the cases that the tests try.

- **Requests.** Signing in, parsing, paging through cursors and the wording of replies follow this
  page. A session hands the proved code each request as it was sent, with the data as it is at that
  moment.
- **Drafts.** A new draft starts from the latest commit. A session adds each mark to its draft, and
  drops the draft when it should.
- **Ages.** A tie for a bound at one depth is settled by name. `CONTRADICTIONS` looks at the right
  finds and marks, and names every find that's involved.
- **Marks and tops.** A mark without the memory for it is refused. Each mark and each top gets one row,
  in the right order. The session keeps the picks that `PICKTOPS` makes, starts no draft if nothing was
  picked, and replies with the right counts.
- **Merges.** The reply gives the latest commit's revision, and a refusal names the right find.
- **Searches.** The reply and the rows show the right `min` and `max`. No search is refused without
  cause, and no well is wrongly listed as `outdated` or `uncommitted`.
- **Writes.** Each write is handed to `State.apply`, and what's saved survives a crash.
- **A specialist's limits.** Each connection is counted under its own specialist, and stops counting
  when it ends. A refusal costs no mark or session. A session keeps to its own limits of 16 cursors and
  250,000 rows, and the other quotas hold too.
- **Privacy.** One session's marks are kept from another.

## The tests

`stet test` runs the tests in src/, and `stet test --scripts` also runs those in test/.

- src/queries.tests compares the answers with a model that tries every history of a few tiny wells.
- src/main.tests and the files in src/scenes/ run the real server, with races and disk faults.
- src/scenes/against_model.tests compares three sessions with a plain model, and Bob's replies with
  those that he gets if Ann does nothing.
- src/scenes/against_limits_model.tests compares forty connections at the limits with another model.
- test/readme.py runs this page's examples through client.py.
- test/largest.py runs the built server with a million finds, and times a search of their commits.
- test/most_tops.py times `LIST TOPS` and `PICKTOPS` on 50,000 tops, and commits them all. It then
  times `MERGE` on those marks.
- test/batches.py times a reply that slow queries follow, and reads a half-closed connection's replies.
- test/dropped.py resets and closes connections that have sent minutes of work.
- test/crowding.py checks that Bob can work in 200 MB while Ann is at her limits on sessions and rows.
- test/short_of_memory.py has several specialists use up the memory. It checks that a query or a
  commit is then refused, that its session keeps its marks, and that rows can still be given back.
- test/marks_in_little_memory.py repeats each mark, `PICKTOPS` and `MERGE` while memory is given back a
  little at a time, and fills it with small marks. No session may lose a mark or a cursor.
