// Marks that are cheap to copy. Each mark is made on a copy of its draft, so that a refusal changes
// nothing, and a well can have too many marks to copy them all each time.
part of marks

type Status = unmarked | displaced | picked
type Layer = Map<FindId, Status>

// A find's status is in the last layer that has it, or else in `start`.
pub type LayeredMarks { start: Frozen<Marks>, layers: List<Frozen<Layer>> = [], faults: Set<Depth> }
  claim every depth in @faults { depth > 0 }

pub fn LayeredMarks.new(start: Frozen<Marks>) -> LayeredMarks {
  claim identical(result.all(), start.value)

  LayeredMarks { start, faults: start.faults }
}

pub fn LayeredMarks.all(self) -> Marks {
  var marks = Marks { ..@start.value, faults: @faults }
  if not @layers.is_empty() { marks.overlay(@layers) }
  marks
}

// `Marks.apply` has the rules. It's given just the marks that could bear on this one.
pub fn LayeredMarks.apply(edit self, mark: Mark) {
  claim if succeeds { @all().follows((old self).all(), mark) }

  var relevant = Marks { faults: @faults }
  match mark {
    :displace(find) | :restore(find) | :pick(find) | :unpick(find) => {
      relevant.set_status(find, @status(find))
      relevant.apply(mark)
      add_layer(edit @layers, Map.of_pairs([(find, relevant.status(find))]))
    }
    :fault(_) | :unfault(_) => {
      relevant.apply(mark)
      @faults = relevant.faults
    }
  }
}

fn LayeredMarks.status(self, find: FindId) -> Status {
  status_in(@layers, find) else @start.status(find)
}

fn status_in(layers: [Frozen<Layer>], find: FindId) -> Status? {
  (try layers.last_where(layer => layer.has(find))).get(find)
}

// A layer absorbs those that are no larger, so there are few of them, and a large one is seldom
// copied.
fn add_layer(edit layers: List<Frozen<Layer>>, take top: Layer) {
  claim every find: FindId {
    status_in(layers, find) == ((old top).get(find) else status_in(old layers, find))
  }

  while layers.last() is some(below) and below.size <= top.size {
    invariant every find: FindId {
      (top.get(find) else status_in(layers, find))
        == ((old top).get(find) else status_in(old layers, find))
    }

    for find, status in below.value { _ = top.get_or_insert(find, status) }
    _ = layers.pop()
  }

  layers.push(Frozen.of(top))
}

fn Marks.overlay(edit self, layers: [Frozen<Layer>]) {
  claim identical(@faults, old @faults)
  claim every find: FindId {
    @status(find) == (status_in(layers, find) else (old self).status(find))
  }

  for at, layer in layers {
    invariant every find: FindId {
      @status(find) == (status_in(layers[..at], find) else (old self).status(find))
    }

    spec below = self
    for find, status in layer.value {
      invariant every other: FindId {
        @status(other)
          == if _rest.has(other) {
            below.status(other)
          } else {
            layer.get(other) else below.status(other)
          }
      }

      @set_status(find, status)
    }
  }
}

fn Marks.status(self, find: FindId) -> Status {
  if @displaced.has(find) { :displaced } else if @picked.has(find) { :picked } else { :unmarked }
}

fn Marks.set_status(edit self, find: FindId, status: Status) {
  if status is :displaced { @displaced.add(find) } else { @displaced.swap_remove(find) }
  if status is :picked { @picked.add(find) } else { @picked.swap_remove(find) }
}
