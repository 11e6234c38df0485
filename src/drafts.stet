// A well's marks as one session is editing them. A draft is never stored: it lasts until its
// session commits it, rolls it back or ends. marking.stet has the requests that change one.
import ./marks { LayeredMarks, Mark, Marks }

// Its base is the commit that it started from. Only the latest commit is stored, so a draft has to
// hold on to its own one's marks.
pub type Draft {
  pub readonly base_revision: Size,
  pub readonly base_marks: Frozen<Marks>,
  layered: LayeredMarks,
}

pub fn Draft.new(base_revision: Size, base_marks: Frozen<Marks>, marks: Frozen<Marks>) -> Draft {
  Draft { base_revision, base_marks, layered: LayeredMarks(marks) }
}

pub fn Draft.marks(self) -> Marks { @layered.all() }

pub fn Draft.apply(edit self, mark: Mark) { @layered.apply(mark) }

// Returns a draft with the same base, and these marks in place of its own.
pub fn Draft.with_marks(self, take marks: Marks) -> Draft {
  Draft(@base_revision, @base_marks, Frozen.of(marks))
}

// Returns a draft whose base is a later commit, and that has this one's changes.
pub fn Draft.merged_onto(self, revision: Size, committed: Frozen<Marks>) -> Draft {
  Draft(revision, committed, Frozen.of(Marks.merge(@base_marks, @marks(), committed)))
}
