// Plans the reading of a book, with about as many pages each day.
import balanced

data Chapter { title: Text, pages: Int }

const chapters: List<Chapter> = [
  Chapter { title: "Harbor", pages: 12 },
  Chapter { title: "Crew", pages: 9 },
  Chapter { title: "Fog", pages: 21 },
  Chapter { title: "Storm", pages: 17 },
  Chapter { title: "Wreck", pages: 14 },
  Chapter { title: "Island", pages: 8 },
  Chapter { title: "Fire", pages: 11 },
  Chapter { title: "Cave", pages: 6 },
  Chapter { title: "Raft", pages: 13 },
  Chapter { title: "Home", pages: 10 },
]

// Part two starts a new day with Island, and nobody could stop between Storm and Wreck.
const required = [5]
const banned = [4]

fn print_plan(days: Int) {
  plan = balanced.split(chapters, days, chapter => chapter.pages, required, banned) catch problem {
    Console.print("There's no plan for {days} days: {problem}")
    return
  }

  for day, piece in plan {
    titles = piece.items.map(chapter => chapter.title).join(", ")
    Console.print("Day {day + 1}: {titles} ({piece.weight} pages)")
  }
}

fn print_days_needed(pages: Int) {
  days = balanced.fewest_pieces(
    chapters,
    pages,
    chapter => chapter.pages,
    required,
    banned,
  ) catch problem {
    Console.print("{pages} pages a day won't do: {problem}")
    return
  }

  Console.print("At {pages} pages a day, it takes {days} days.")
}

fn main() {
  print_plan(5)
  print_plan(30)
  print_days_needed(50)
  print_days_needed(30)
}
