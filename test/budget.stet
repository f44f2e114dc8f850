// What the scripts for easy lists share. A call on such a list may take a few seconds, and 200 MB.
import balanced
import unix

pub data Call { weights: [Int], count: Int, rooms: [Int], required: [Int] = [], banned: [Int] = [] }

// Splits with `weightless_with_previous` on and then off, and panics if either call is over the
// budget. Returns the pieces with it off.
pub fn Call.split(self, label: Str) -> List<balanced.Piece<Int>> {
  _ = @split_once("{label}, with the option", true)
  @split_once(label, false)
}

fn Call.split_once(self, label: Str, is_on: Bool) -> List<balanced.Piece<Int>> {
  (before, _) = usage()
  pieces = balanced.split(@weights, @count, n => n, @required, @banned, @rooms, is_on)
  (after, megabytes) = usage()
  Console.print("{label}: {after - before}, and at most {megabytes} MB so far")
  if after - before > 5s { panic("that took too long") }
  if megabytes >= 200 { panic("that took too much memory") }
  pieces
}

// Returns the processor time so far, which a busy machine changes little, and the peak memory.
pub fn usage() -> (Duration, Int) {
  :ok(user, system, bytes) = Process.resource_usage() else panic("can't measure this process")
  (Duration.from_ms((user + system) / 1000), bytes / 1_000_000)
}
