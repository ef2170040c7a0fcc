// Uses the library directly: prints the age that each bottling in the demo could state.
import labels

const warehouse: Str = embed "warehouse.json"

fn main() {
  books = labels.Books(labels.parse(warehouse))
  for name in books.bottling_names() {
    review = books.review(name) else panic("the books listed this bottling")
    if review.supported.age is some(years) { Console.print("{name}: {years} years") }
  }
}
