// What the report has to say, cell by cell, going by the inspector's books.
import ../site { CarId }
import ./inspector { Inspector }
import ./reasons { reason }

pub fn check(report: Str, books: Inspector) {
  expect report.lines().map(cells) == expected_cells(books)
}

fn cells(line: Str) -> List<Text> {
  line.split_text("  ").filter(cell => cell != "").map(cell => "{cell.trim()}")
}

fn expected_cells(books: Inspector) -> List<List<Text>> {
  yard = books.yard
  now = books.now
  var rows: List<List<Text>> = [
    ["Car", "Crop", "Target kg", "Limit kg", "Loaded kg", "Sources", "Result"],
  ]
  for at, car in yard.cars {
    sources = books.sources[at].map((bin, kg) => "{yard.bins[bin].name} {kg.with_commas()}")
    missing_kg = car.target_kg - now.cars_kg[at]
    rows.push([
      car.name,
      yard.crops[car.crop],
      car.target_kg.with_commas(),
      car.limit_kg.with_commas(),
      now.cars_kg[at].with_commas(),
      if sources.is_empty() { "-" } else { sources.join(" + ") },
      if now.is_short(CarId(at)) {
        "SHORT {missing_kg.with_commas()} kg: {reason(now, CarId(at))}"
      } else {
        "full"
      },
    ])
  }

  rows += [[], ["Bin", "Crop", "Drawn kg"]]
  for at, bin in yard.bins {
    rows.push([bin.name, yard.crops[bin.crop], books.drawn_kg[at].with_commas()])
  }

  rows += [
    [],
    ["Drawn", "{books.drawn_kg.sum().with_commas()} kg"],
    ["Loaded", "{now.cars_kg.sum().with_commas()} kg"],
    ["Flushed", "{books.flushed_kg.sum().with_commas()} kg"],
    ["Still in the equipment", "{now.held_kg.sum().with_commas()} kg"],
  ]
  for at, kg in now.held_kg {
    if kg > 0 {
      rows.push([yard.conveyors[at].name, "{kg.with_commas()} kg"])
    }
  }

  train = if yard.cars.size == 1 { "1 car" } else { "{yard.cars.size} cars" }
  clock = [now.second / 3600, now.second % 3600 / 60, now.second % 60].map(part => part.zero_pad(2))
  rows + [[], ["{yard.cars.size - now.short_count()} of {train} full after {clock.join(":")}."]]
}
