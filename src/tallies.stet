// Shares the pieces of a scan among the cores. A tally is whatever a command gathers from the
// points, and a core has one to itself while it works on a piece.
import cores

// Holds each tally between one piece and the next.
port Idle<T: Owned> {
  push(take tally: T)
  pop() -> T?
  remove_all() -> List<T>
}

locked type Shelf<T: Owned> { tallies: List<T> }

Shelf<T> is Idle<T> {
  fn push(edit self, take tally: T) { @tallies.push(tally) }

  fn pop(edit self) -> T? { @tallies.pop() }

  fn remove_all(edit self) -> List<T> { @tallies.take() }
}

// Takes the `next` piece from the source until there are none, and on any core, has `decode` add it
// to one of the tallies. A core that finds them all in use starts another. What `decode` returns is
// added to the `total` in the pieces' order, so it's always the first failure that's reported.
pub fn fold<T: Copy + Owned, Source: Owned, Piece: Owned, R: Copy + Owned, S: Owned, E: Copy>(
  take tallies: List<T>,
  start: concurrent fn() -> T,
  take source: Source,
  next: concurrent fn(edit Source) -> Piece? fails E,
  take total: S,
  add_to_total: concurrent fn(edit S, take R) fails E,
  decode: concurrent fn(Piece, edit T) -> R fails E,
) -> List<T> {
  with Idle<T> = Shelf { tallies } {
    _ = cores.fold_stream(source, next, :in_order, total, piece => {
      var tally = Idle<T>.pop() else start()
      outcome = decode(piece, edit tally)
      Idle<T>.push(tally)
      outcome
    }, add_to_total)

    Idle<T>.remove_all()
  }
}

// A span is as much of a file as a core reads by itself before it asks for more.
const min_span_bytes = 1 << 20
const max_span_bytes = 1 << 25

// Spans shrink toward the end of a file, so that the cores finish together.
pub fn span_bytes(left: Int) -> Int { (left / 8).clamp(min_span_bytes, max_span_bytes) }
