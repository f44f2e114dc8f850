#!/bin/sh
# Adds the package to a new program, as a user would. They should hear of no guard or loop that
# isn't proved, and be able to rely on the claims with their own items and weight functions.
set -eu
package=$PWD
folder=$(mktemp -d)
trap 'rm -rf "$folder"' EXIT
cd "$folder"

stet new user tool empty > /dev/null
cd user
stet add "$package" books/balanced > ../added 2>&1 || { cat ../added; exit 1; }
if grep -E 'unproved|may not terminate' ../added; then exit 1; fi

rm -f src/*.tests

# The README's examples run as shown.
readme_block() {
  awk -v fence="\`\`\`$1" -v wanted="$2" '/^```/ { on = $0 == fence && ++n == wanted; next } on' \
    "$package/README.md"
}
for example in $(seq "$(grep -c '^```stet' "$package/README.md")"); do
  readme_block stet "$example" > src/main.stet
  test "$(stet run src/main.stet)" = "$(readme_block text "$example")"
done

cat > src/main.stet <<'END'
must only panic explicitly

import books/balanced

data Chapter { title: Text, pages: u16 }

pub fn plan(chapters: [Chapter], days: Int) -> List<balanced.Piece<Chapter>> {
  claim if succeeds { result.size == days }

  balanced.split(chapters, days, chapter => chapter.pages + 1)
}

// This weight function keeps state, so the claims about weights can't speak of it.
pub fn plan_rising(chapters: [Chapter], days: Int) -> Int {
  claim never panics
  claim terminates

  var most: u16 = 0
  pieces = balanced.split(chapters, days, chapter => {
    most = max(most, chapter.pages)
    most
  })

  pieces.size
}

pub fn plan_by_week(chapters: [Chapter], days: Int, week: [Int]) -> List<balanced.Piece<Chapter>> {
  claim never panics
  claim terminates
  claim if succeeds { result.size == days }

  balanced.split(chapters, days, chapter => chapter.pages, rooms: week)
}

fn main() {
  chapters = [Chapter { title: "Fog", pages: 21 }, Chapter { title: "Storm", pages: 17 }]
  Console.print("{plan(chapters, 2).size} {plan_rising(chapters, 1)} {plan_by_week(chapters, 2, [1, 3]).size}")
}
END
stet prove --thorough
test "$(stet run src/main.stet)" = "2 1 2"

# They can prove the package's promises of their own items, with a copy of its terms.
sed -e 's|^import ./problem|import books/balanced|' "$package/terms.stet" > src/terms.stet
cat > src/main.stet <<'END'
import books/balanced { Piece, split }
import ./terms

pub data Chapter { title: Text, pages: Int }

fn pages_of(chapter: Chapter) -> Int { chapter.pages }

pub fn plan(
  book: [Chapter],
  days: Int,
  required: [Int],
  banned: [Int],
  week: [Int],
  is_on: Bool,
) -> List<Piece<Chapter>> fails balanced.Problem {
  spec pages = book.map(pages_of)

  claim if succeeds { result.size == days and balanced.are_pieces_of(result, book, pages) }
  claim if succeeds { every i, day in result { day.room == terms.room_of(week, i) } }
  claim if succeeds { terms.is_valid_input(pages, required, banned) }
  claim if succeeds { terms.are_valid_rooms(week) }
  claim if succeeds and is_on { balanced.is_each_cut_late(result, pages, required, banned) }
  claim if succeeds {
    every place in 1..book.size {
      not (if result.any(day => day.start == place) { banned } else { required }).has(place)
    }
  }

  claim every bounds: List<Int> {
    every limit: Int {
      every per: Int {
        if terms.is_valid_input(pages, required, banned)
            and terms.are_valid_rooms(week)
            and per >= 1
            and bounds.size - 1 == days
            and terms.is_allowed(bounds, book.size, required, banned)
            and terms.keeps_load(bounds, pages, week, limit, per) {
          succeeds and every day in result { terms.is_at_most(day.weight, day.room, limit, per) }
        }
      }
    }
  }

  claim if succeeds { balanced.are_lowest(result, pages, required, banned, week) }
  claim if fails why {
    terms.names_bad_input(why, pages, required, banned)
      or terms.names_bad_room(why, week)
      or terms.names_impossible_count(why, days, book.size, required, banned)
  }

  split(book, days, pages_of, required, banned, week, is_on)
}

// With no rooms, the promises speak of weights alone.
pub fn level_plan(book: [Chapter], days: Int, banned: [Int]) -> List<Piece<Chapter>> {
  spec pages = book.map(pages_of)

  claim if succeeds { balanced.is_each_cut_fair(result, pages, [], banned) }
  claim every bounds: List<Int> {
    every limit: Int {
      if terms.is_valid_input(pages, [], banned)
          and bounds.size - 1 == days
          and terms.is_allowed(bounds, book.size, [], banned)
          and terms.is_within(bounds, pages, limit) {
        succeeds and every day in result { day.weight <= limit }
      }
    }
  }

  claim if succeeds {
    every bounds: List<Int> {
      if bounds.size - 1 == days
          and terms.is_allowed(bounds, book.size, [], banned)
          and result.any(day => terms.is_within(bounds, pages, day.weight)) {
        result.sum(day => day.weight * day.weight) <= terms.unevenness(bounds, pages)
      }
    }
  }

  split(book, days, pages_of, [], banned)
}

// With rooms, the prover only matches the copy of `unevenness_in` for a few pieces.
pub fn three_days(book: [Chapter]) -> List<Piece<Chapter>> {
  spec pages = book.map(pages_of)
  spec scale = terms.room_product([1, 2], 3)

  claim if succeeds {
    every bounds: List<Int> {
      if bounds.size - 1 == 3
          and terms.is_allowed(bounds, book.size, [], [])
          and result.any(day => terms.keeps_load(bounds, pages, [1, 2], day.weight, day.room)) {
        result.sum(day => terms.scaled_square(day.weight, day.room, scale))
          <= terms.unevenness_in(bounds, pages, [1, 2], scale)
      }
    }
  }

  split(book, 3, pages_of, rooms: [1, 2])
}

// They can compare two calls, too.
pub fn both_plans(
  book: [Chapter],
  days: Int,
  week: [Int],
) -> (List<Piece<Chapter>>, List<Piece<Chapter>>) {
  claim if succeeds {
    (off, on) = result
    every i, day in on { day.weight == off[i].weight and day.room == off[i].room }
  }

  (split(book, days, pages_of, [], [], week), split(book, days, pages_of, [], [], week, true))
}

pub fn plan_within(book: [Chapter], limit: Int, week: [Int]) -> List<Piece<Chapter>>? {
  claim succeeds and if result is some(days) {
    every i, day in days { day.weight <= limit * terms.room_of(week, i) }
  }

  count = balanced.fewest_pieces(book, limit, pages_of, rooms: week) catch _ { return none }
  split(book, count, pages_of, rooms: week)
}

fn main() {
  book = [Chapter { title: "Fog", pages: 21 }, Chapter { title: "Storm", pages: 17 }]
  Console.print("{plan(book, 2, [], [], [1, 3], true).size} {level_plan(book, 1, []).size}")
  Console.print("{three_days(book).size}")
  Console.print("{both_plans(book, 2, []).0.size} {plan_within(book, 30, [])?.size else 0}")
}
END
stet prove --thorough
rm src/terms.stet

# A program that calls only fewest_pieces can rule out panics altogether.
cat > src/main.stet <<'END'
must not panic

import books/balanced

fn main() {
  days = balanced.fewest_pieces([21, 17], 30, pages => pages) catch _ { return }
  by_week = balanced.fewest_pieces([21, 17], 1, pages => pages, rooms: [30, 90]) catch _ { return }
  Console.print("{days} {by_week}")
}
END
stet prove --thorough
