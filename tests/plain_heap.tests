// A plain heap, written from the spec: a list of blocks in order of address, searched from the
// start. It shares no code with the real one.
//
// The spec doesn't say which of several equal blocks a request gets, so the model lists every
// address that's allowed, and then follows the one that the real heap chose.

pub type State = live | parked | free
pub data Span { address: Int, size: Int, state: State, asked: Int = 0, is_merged: Bool = false }

// `parked` has the parked blocks' addresses, oldest first.
pub data Model { spans: List<Span>, parked: List<Int> = [] }

fn size_with_header(asked: Int) -> Int { max((asked + 8).round_up(16), 32) }

// Returns the addresses that a request may get with no merge.
pub fn Model.choices(self, asked: Int, alignment: Int) -> List<Int> {
  size = size_with_header(asked)
  last_parked = @parked.last_where(address => @spans[@index_of(address)].size == size)
  if last_parked is some(address) and address % alignment == 0 { return [address] }

  suitable = @spans.filter(span => {
    span.state == :free and span.address.round_up(alignment) + size <= span.address + span.size
  })

  smallest = suitable.map(span => span.size).min() else return []
  suitable.filter(span => span.size == smallest).map(span => span.address.round_up(alignment))
}

// Finds the largest size that a request would be granted, by trying sizes on a merged copy.
pub fn Model.largest_available(self, alignment: Int) -> Int? {
  var merged = self
  merged.merge()
  if merged.choices(0, alignment).is_empty() { return none }
  var granted = 0, refused = merged.bytes_in(:free)
  while refused - granted > 1 {
    asked = (granted + refused) / 2
    if merged.choices(asked, alignment).is_empty() { refused = asked } else { granted = asked }
  }

  granted
}

pub fn Model.allocate_at(edit self, address: Int, asked: Int) {
  index = @index_of(address)
  whole = @spans[index]
  size = size_with_header(asked)
  @parked.retain(each => each != whole.address)
  @spans[index] = Span { address, size, state: :live, asked }
  @add_unused(index, whole.address, address - whole.address, whole.is_merged)

  rest = whole.address + whole.size - (address + size)
  @add_unused(@index_of(address) + 1, address + size, rest, whole.is_merged)
}

pub fn Model.free(edit self, address: Int) {
  index = @index_of(address)
  span = @spans.remove(index)
  @add_unused(index, address, span.size, false)
}

pub fn Model.can_stay(self, address: Int, asked: Int, alignment: Int) -> Bool {
  later = @spans[@index_of(address)..]
  in_the_way = later.find_where(span => span.state == :live and span.address != address)
  room = later[..(in_the_way else later.size)].sum(span => span.size)
  address % alignment == 0 and size_with_header(asked) <= room
}

// Returns the addresses that a resize may get with no merge. It slides only if there's nothing to
// merge.
pub fn Model.resize_choices(self, address: Int, asked: Int, alignment: Int) -> List<Int> {
  if @can_stay(address, asked, alignment) { return [address] }
  moves = @choices(asked, alignment)
  if not moves.is_empty() or @has_unmerged() { return moves }

  index = @index_of(address)
  lowest = (address - @free_size(index - 1)).round_up(alignment)
  stop = address + @spans[index].size + @free_size(index + 1)
  if lowest + size_with_header(asked) <= stop { [lowest] } else { [] }
}

pub fn Model.resize_to(edit self, address: Int, target: Int, asked: Int, alignment: Int) {
  if @can_stay(address, asked, alignment) {
    @stay(address, asked)
  } else if @choices(asked, alignment).has(target) {
    @allocate_at(target, asked)
    @free(address)
  } else {
    // Everything else is merged already, so this joins just the block and its free neighbors.
    @free(address)
    @merge()
    @allocate_at(target, asked)
  }
}

fn Model.stay(edit self, address: Int, asked: Int) {
  index = @index_of(address)
  size = size_with_header(asked)
  var spare = @spans[index].size - size, is_merged = false
  while spare < 0 {
    next = @spans.remove(index + 1)
    @parked.retain(each => each != next.address)
    (spare, is_merged) = (spare + next.size, next.is_merged)
  }

  @spans[index] = Span { address, size, state: :live, asked }
  @add_unused(index + 1, address + size, spare, is_merged)
}

fn Model.free_size(self, index: Int) -> Int {
  if @spans.get(index) is some(span) and span.state == :free { span.size } else { 0 }
}

pub fn Model.has_unmerged(self) -> Bool {
  @spans.any(span => span.state != :live and not span.is_merged)
}

// Says why a request has no choices. `resized` is its block, if it's a resize.
pub fn Model.reason_for(self, asked: Int, resized: Int?) -> Str {
  size = size_with_header(asked)
  own = resized.map(address => @spans[@index_of(address)].size) else 0
  if @spans.any(span => span.state == :free and span.size >= size) { return "misaligned" }
  if @bytes_in(:parked) + @bytes_in(:free) + own >= size { "fragmented" } else { "exhausted" }
}

pub fn Model.merge(edit self) {
  var merged = List<Span>()
  for span in @spans {
    if span.state == :live {
      merged.push(span)
    } else if merged.last()?.state == :free {
      merged[merged.size - 1].size += span.size
    } else {
      merged.push(Span { ..span, state: :free, is_merged: true })
    }
  }

  (@spans, @parked) = (merged, [])
}

pub fn Model.bytes_in(self, state: State) -> Int {
  @spans.filter(span => span.state == state).sum(span => span.size)
}

fn Model.add_unused(edit self, index: Int, address: Int, size: Int, is_merged: Bool) {
  if size == 0 { return }
  state: State = if size < 512 and not is_merged { :parked } else { :free }
  @spans.insert(index, Span { address, size, state, is_merged })
  if state == :parked { @parked.push(address) }
}

fn Model.index_of(self, address: Int) -> Int {
  @spans.partition_point(span => span.address <= address) - 1
}
