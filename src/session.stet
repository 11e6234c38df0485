// Carries out one signed-in client's requests. A write gets its reply only once it's on disk, and a
// read sees only what's on disk.
import cores
import error
import runtime
import tasks
import server/rules
import ./cursors { Cursors, Page }
import ./drafts { Draft }
import ./fossils { Name, Span }
import ./holdings { Seat }
import ./marking
import ./marks { Mark }
import ./protocol { Request }
import ./queries { Reader }
import ./rejection { Rejection }
import ./state { Change, database, Specialist, State }

// How much of the server's memory can be in use when a mark is made. Up to the first, the runtime
// stops only large tasks, and up to the second it stops none (`stet doc serving.Split`).
const max_memory_percent = 70
const max_memory_percent_with_cursors = 60

// When memory is short, the runtime stops the tasks that hold much of it. So drafts are made in
// isolated tasks, and stay Frozen, which keeps them out of the session's own memory.
pub type Session {
  pub readonly owner: Specialist,
  drafts: Map<Name, Frozen<Draft>> = Map(),  // One for each well that has uncommitted marks.
  cursors: Cursors,
}

// Fails if the specialist has all the sessions that they may.
pub fn Session.new(take owner: Specialist) -> Session {
  Session { owner, cursors: Cursors(Seat(owner)) }
}

// Returns the reply, without its last newline.
pub fn Session.respond(edit self, line: [u8]) -> Text {
  @run(protocol.parse(line)) catch rejection { rejection.reply() }
}

fn Session.run(edit self, request: Request) -> Text {
  // A session acts only as the specialist who signed in.
  claim @owner == old @owner
  claim before save(owner, _) { owner == old @owner }
  claim before State.well(_, owner, _) { owner == old @owner }
  claim before Reader.age(reader, _, _, _) { (old self).is_behind(reader) }
  claim before Reader.search(reader, _, _, _) { (old self).is_behind(reader) }
  claim before Reader.rows(reader, _) { (old self).is_behind(reader) }
  claim before marking.with_mark(reader, _, _) { (old self).is_behind(reader) }
  claim before marking.with_tops_picked(reader, _, _) { (old self).is_behind(reader) }
  claim before marking.merged(reader, _) { (old self).is_behind(reader) }

  // Marks leave the session only when it asks to commit their well.
  claim before save(_, change) {
    if change is :commit(well, draft) {
      request == :commit(well) and identical(draft, (old @drafts).get(well))
    }
  }

  match request {
    :species(name, range) => _ = save(@owner, :species(name, range))
    :well(name, total_depth) => _ = save(@owner, :well(name, total_depth))
    :sample(well, name, sample) => _ = save(@owner, :sample(well, name, sample))
    :mark(well, mark) => @mark(well, mark)
    :pick_tops(well, span) => return "OK {@pick_tops(well, span)}"
    :commit(well) => return "OK {@commit(well)}"
    :merge(well) => return "OK {@merge(well)}"
    :rollback(well) => {
      _ = database.state().well(@owner, well)
      @drafts.swap_remove(well)
    }
    :age(well, depth, view) => return "OK {@read(reader => reader.age(well, depth, view))}"
    :search(well, span, view) => {
      (ages, rows) = @read(reader => reader.search(well, span, view))
      return "OK {@open(rows)} {ages}"
    }
    :open(listing) => return "OK {@open(@read(reader => reader.rows(listing)))}"
    :fetch(id, size) => return page_reply(@cursors.fetch(id, size))
    :close(id) => @cursors.close(id)
  }

  "OK"
}

spec fn Session.is_behind(self, reader: Reader) -> Bool {
  reader.owner == @owner and identical(reader.drafts, @drafts)
}

// Marking has to leave a draft on the commit that it started from, or it could undo a later one.
spec fn Session.keeps_base(self, before: Session, well: Name) -> Bool {
  was = before.drafts.get(well) else return true
  @drafts.get(well) is some(now)
    and now.base_revision == was.base_revision
    and identical(now.base_marks, was.base_marks)
}

fn Session.mark(edit self, well: Name, mark: Mark) {
  claim @keeps_base(old self, well)
  claim if fails { identical(self, old self) }

  // A mark is quick, so it doesn't wait its turn among the queries, as it would in `read`.
  draft = @read_isolated(reader => some(marking.with_mark(reader, well, mark)))
    else fail short_of_memory()
  @keep_or_refuse(well, draft)
}

// Returns the two counts for the reply.
fn Session.pick_tops(edit self, well: Name, span: Span) -> Text {
  claim if fails { identical(@drafts, old @drafts) }
  claim @keeps_base(old self, well)

  (draft, tally) = @read(reader => marking.with_tops_picked(reader, well, span))

  // Picking nothing mustn't start a draft, any more than a refused mark does.
  if tally.picked > 0 { @keep_or_refuse(well, draft) }
  "{tally.picked} {tally.passed_over}"
}

// If the commit is refused, the session keeps its draft.
fn Session.commit(edit self, well: Name) -> Size {
  revision = save(@owner, :commit(well, @drafts.get(well))) else panic("a commit has a revision")
  @drafts.swap_remove(well)
  revision
}

// Returns the latest revision.
fn Session.merge(edit self, well: Name) -> Size {
  claim if fails { identical(self, old self) }

  // It starts no draft, drops none, and changes no other well's.
  claim @drafts.has(well) == (old @drafts).has(well)
  claim every other: Name {
    if other != well { identical(@drafts.get(other), (old @drafts).get(other)) }
  }

  claim if succeeds and (old @drafts).get(well) is some(was) {
    @drafts.get(well) is some(now)
      and now.base_revision == result
      and now.marks().is_merge_of(was.base_marks, was.marks(), now.base_marks)
  }

  (revision, merged) = @read(reader => marking.merged(reader, well))
  if merged is some(draft) { @keep_or_refuse(well, draft) }
  revision
}

// Makes it the session's draft of the well, or fails with `down` if memory is short.
fn Session.keep_or_refuse(edit self, well: Name, draft: Frozen<Draft>) {
  // Most marks are too small to be stopped, but together they could fill the memory.
  check_memory_is_below(max_memory_percent)

  // A new entry takes the session's own memory, and one with large cursors could be stopped for it.
  if not @drafts.has(well) and not @cursors.is_empty() {
    check_memory_is_below(max_memory_percent_with_cursors)
  }

  @drafts[well] = draft
}

fn check_memory_is_below(percent: Int) {
  if runtime.read(:memory_limit) is some(limit)
      and runtime.read(:memory) is some(used)
      and used >= limit / 100 * percent {
    fail short_of_memory()
  }
}

fn short_of_memory() -> Rejection { Rejection(:down, "the server is short of memory") }

// Opens a cursor, and returns its id and its size for the reply.
fn Session.open(edit self, take rows: List<Text>) -> Text {
  count = rows.size
  "{@cursors.open(rows)} {count}"
}

fn page_reply(page: Page) -> Text {
  var reply = "OK {page.rows.size} {page.rows_left}"
  for row in page.rows { reply.add("\n{row}") }
  reply
}

// Runs a query on the data as it is now. Other sessions are served while a long one runs.
fn Session.read<T: Copy + Owned>(self, query: pure fn(Reader) -> T fails Rejection) -> T {
  @read_isolated(reader => cores.compute(() => query(reader)))
    else fail Rejection(:down, "the server is busy or stopping")
}

// Gives `work` a task of its own, so that if it's stopped for want of memory, the session keeps its
// marks. The result is then none.
fn Session.read_isolated<T: Copy + Owned>(
  self,
  work: concurrent fn(Reader) -> T? fails Rejection,
) -> T? {
  reader = Reader { state: database.state(), owner: @owner, drafts: @drafts }
  tasks.isolated(() => work(reader)) catch tasks.StopReport(_) { none }
}

// Makes the change, and waits until it's on disk. If it's refused, its edits are discarded. It's
// isolated, as a query is.
fn save(owner: Specialist, change: Change) -> Size? {
  tasks.isolated(() => {
    database.change(
      rules.no_caller(),
      (state, _) => state.apply(owner, change),
    ) catch error.Error(failure) {
      Log.line("can't save a change: {failure}")
      fail not_saved(failure.had_no_effect())
    }
  }) catch tasks.StopReport(report) {
    fail not_saved(not report.had_side_effect)
  }
}

fn not_saved(is_certain: Bool) -> Rejection {
  Rejection(
    :down,
    if is_certain { "nothing was saved" } else { "it may or may not have been saved" },
  )
}
