// Proves that no new draft or refusal depends on another specialist's rows. Nothing here runs.
part of marking

pub fn marking_is_private(a: Reader, b: Reader, well: Name, mark: Mark) -> ProofOnly<Bool>
    fails nothing {
  proved require a.is_twin_of(b)
  claim result

  in_a = outcome(() => with_mark(a, well, mark))
  in_b = outcome(() => with_mark(b, well, mark))
  proof_only(in_a == in_b)
}

pub fn picking_tops_is_private(a: Reader, b: Reader, well: Name, span: Span) -> ProofOnly<Bool>
    fails nothing {
  proved require a.is_twin_of(b)
  claim result

  proof state.finds_are_private(a.state, b.state, a.owner, well)
  in_a = outcome(() => with_tops_picked(a, well, span))
  in_b = outcome(() => with_tops_picked(b, well, span))
  proof_only(in_a == in_b)
}

pub fn merging_is_private(a: Reader, b: Reader, well: Name) -> ProofOnly<Bool> fails nothing {
  proved require a.is_twin_of(b)
  claim result

  in_a = outcome(() => merged(a, well))
  in_b = outcome(() => merged(b, well))
  proof_only(in_a == in_b)
}
