#!/bin/sh
# Adds the package to a new program, as a user would. They should hear of no guard or loop that
# isn't proved, and be able to rely on the claims with their own items and weight functions.
set -eu
package=$PWD
folder=$(mktemp -d)
trap 'rm -rf "$folder"' EXIT
cd "$folder"

stet new user tool empty > /dev/null
cd user
stet add "$package" books/balanced > ../added 2>&1 || { cat ../added; exit 1; }
if grep -E 'unproved|may not terminate' ../added; then exit 1; fi

rm -f src/*.tests
cat > src/main.stet <<'END'
must only panic explicitly

import books/balanced

data Chapter { title: Text, pages: u16 }

pub fn plan(chapters: [Chapter], days: Int) -> List<balanced.Piece<Chapter>> {
  claim if succeeds { result.size == days }

  balanced.split(chapters, days, chapter => chapter.pages + 1)
}

// This weight function keeps state, so the claims about weights can't speak of it.
pub fn plan_rising(chapters: [Chapter], days: Int) -> Int {
  claim never panics
  claim terminates

  var most: u16 = 0
  pieces = balanced.split(chapters, days, chapter => {
    most = max(most, chapter.pages)
    most
  })

  pieces.size
}

pub fn plan_by_week(chapters: [Chapter], days: Int, week: [Int]) -> List<balanced.Piece<Chapter>> {
  claim never panics
  claim terminates
  claim if succeeds { result.size == days }

  balanced.split(chapters, days, chapter => chapter.pages, rooms: week)
}

fn main() {
  chapters = [Chapter { title: "Fog", pages: 21 }, Chapter { title: "Storm", pages: 17 }]
  Console.print("{plan(chapters, 2).size} {plan_rising(chapters, 1)} {plan_by_week(chapters, 2, [1, 3]).size}")
}
END
stet prove --thorough
test "$(stet run src/main.stet)" = "2 1 2"

# A program that calls only fewest_pieces can rule out panics altogether.
cat > src/main.stet <<'END'
must not panic

import books/balanced

fn main() {
  days = balanced.fewest_pieces([21, 17], 30, pages => pages) catch _ { return }
  by_week = balanced.fewest_pieces([21, 17], 1, pages => pages, rooms: [30, 90]) catch _ { return }
  Console.print("{days} {by_week}")
}
END
stet prove --thorough
