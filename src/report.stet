// Writes up the day.
import unicode
import ./day { Summary }
import ./journal { Entry }
import ./ledger { Ledger, Sources }
import ./shortfall { Shortfall }
import ./site { BinId, Car, CarId, ConveyorId, Site }

pub fn text(site: Site, summary: Summary) -> Text {
  full_count = summary.shortfalls.count(shortfall => shortfall is none)
  [
    car_table(site, summary),
    bin_table(site, summary.ledger),
    balance(site, summary.ledger),
    "{full_count.with_commas()} of {site.cars.size.with_noun("car", "cars")} full after {clock(summary.seconds)}.\n",
  ].join("\n")
}

pub fn log_lines(site: Site, second: Int, entries: [Entry]) -> Text {
  entries.map(entry => "{clock(second)} {site.spouts[entry.spout].name}: {entry.text}\n").join("")
}

// The time since loading began.
fn clock(seconds: Int) -> Text {
  "{(seconds / 3600).zero_pad(2)}:{(seconds / 60 % 60).zero_pad(2)}:{(seconds % 60).zero_pad(2)}"
}

fn car_table(site: Site, summary: Summary) -> Text {
  var rows: List<List<Text>> = [
    ["Car", "Crop", "Target kg", "Limit kg", "Loaded kg", "Sources", "Result"],
  ]
  for id: CarId, car in site.cars {
    crop = site.crops[car.crop]
    loaded_kg = summary.ledger.loaded_kg(id)
    status = match summary.shortfalls[Int(id)] {
      none => "full"
      some(why) => "SHORT {(car.target_kg - loaded_kg).with_commas()} kg: {explain(why, car, crop)}"
    }

    rows.push([
      car.name,
      crop,
      car.target_kg.with_commas(),
      car.limit_kg.with_commas(),
      loaded_kg.with_commas(),
      list_sources(site, summary.ledger.loads[Int(id)]),
      status,
    ])
  }

  unicode.format_table(rows, [:left, :left, :right, :right, :right, :left, :left])
}

fn explain(shortfall: Shortfall, car: Car, crop: Str) -> Text {
  match shortfall {
    :no_bin => "no bin holds {crop}"
    :bins_dry => if car.from_bins is none { "the {crop} ran out" } else { "its bins ran out" }
    :no_room => "another pour could pass its limit"
    :no_route => "no working route"
    :out_of_time => "time ran out"
    :called_off => "loading was stopped"
  }
}

fn list_sources(site: Site, sources: Sources) -> Text {
  if sources.is_empty() { return "-" }
  sources.map((bin, kg) => "{site.bins[bin].name} {kg.with_commas()}").join(" + ")
}

fn bin_table(site: Site, ledger: Ledger) -> Text {
  var rows: List<List<Text>> = [["Bin", "Crop", "Drawn kg"]]
  for id: BinId, bin in site.bins {
    rows.push([bin.name, site.crops[bin.crop], ledger.drawn_kg[Int(id)].with_commas()])
  }

  unicode.format_table(rows, [:left, :left, :right])
}

fn balance(site: Site, ledger: Ledger) -> Text {
  var rows: List<List<Text>> = [
    total("Drawn", ledger.drawn_kg.sum()),
    total("Loaded", ledger.loads.sum(load => load.values().sum())),
    total("Flushed", ledger.flushed_kg.sum()),
    total("Still in the equipment", ledger.held_kg.sum()),
  ]
  for id: ConveyorId, conveyor in site.conveyors {
    kg = ledger.held_kg[Int(id)]
    if kg != 0 { rows.push(total("  {conveyor.name}", kg)) }
  }

  unicode.format_table(rows, [:left, :right])
}

fn total(label: Str, kg: Int) -> List<Text> { [label, "{kg.with_commas()} kg"] }
