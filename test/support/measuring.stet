// How the scripts time a call, and check what must hold of any cutting.
import balanced { Piece }
import unix

// This measures processor time, which a busy machine changes little.
pub type Stopwatch { began: Duration }

pub fn Stopwatch.start() -> Stopwatch { Stopwatch { began: usage().0 } }

// Prints and returns the time since the start, and panics if that's over the limit.
pub fn Stopwatch.stop(self, label: Str, limit: Duration?) -> Duration {
  taken = usage().0 - @began
  Console.print("{label}: {taken}, and at most {peak_megabytes()} MB so far")
  if limit is some(most) and taken > most { panic("that took too long") }
  taken
}

// The most memory that the whole process has had at once.
pub fn peak_megabytes() -> Int { usage().1 / 1_000_000 }

fn usage() -> (Duration, Int) {
  :ok(user, system, bytes) = Process.resource_usage() else panic("can't measure this process")
  (Duration.from_ms((user + system) / 1000), bytes)
}

pub data Call {
  weights: [Int],
  count: Int,
  required: [Int] = [],
  banned: [Int] = [],
  rooms: [Int] = [],
}

// Returns the pieces, and the time that they took.
pub fn Call.split(
  self,
  label: Str,
  limit: Duration? = none,
  is_option_on: Bool = false,
) -> (List<Piece<Int>>, Duration) {
  from self

  watch = Stopwatch.start()
  pieces = balanced.split(@weights, @count, n => n, @required, @banned, @rooms, is_option_on)
  taken = watch.stop(if is_option_on { "{label}, with the option" } else { "{label}" }, limit)
  if pieces.size != @count or not make_up(pieces, @weights) {
    panic("the pieces don't make up the list")
  }

  (pieces, taken)
}

// A list whose cuts have few places to go may take 5 seconds and 200 MB, with
// `weightless_with_previous` on or off. Returns the pieces with it off.
pub fn Call.split_within_budget(self, label: Str) -> List<Piece<Int>> {
  from self

  _ = @split(label, 5s, is_option_on: true)
  (pieces, _) = @split(label, 5s)
  if peak_megabytes() >= 200 { panic("that took too much memory") }
  pieces
}

// This copies nothing, so it adds nothing to the peak memory.
fn make_up(pieces: [Piece<Int>], weights: [Int]) -> Bool {
  var end = 0
  for piece in pieces {
    if piece.items.is_empty() or piece.items != weights[end..].first_items(piece.items.size) {
      return false
    }

    end += piece.items.size
  }

  end == weights.size
}
