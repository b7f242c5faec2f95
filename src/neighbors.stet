// The table of neighboring places.
import csv
import ./places { Place }

pub type Neighbors { by_place: Map<Place, List<Place>> }

pub type InvalidRow = not_a_place(Text) | overlapping(Text, Text)

pub InvalidRow is Shown {
  fn text(self) -> LogLine {
    match self {
      :not_a_place(cell) => "{cell} isn't REGION, REGION/SETTLEMENT or REGION/SETTLEMENT/DISTRICT"
      :overlapping(first, second) => "overlapping places can't be neighbors: {first} and {second}"
    }
  }
}

data Row { place: Text, neighbor: Text }
Row is csv.Csv

// Reads CSV with the columns `place` and `neighbor`. Each row holds in both directions.
pub fn Neighbors.parse(text: Str) -> Neighbors {
  var by_place = Map<Place, List<Place>>()
  for row in csv.decode<Row>(text, ',') {
    first = Place.parse(row.place) else fail InvalidRow.not_a_place(row.place)
    second = Place.parse(row.neighbor) else fail InvalidRow.not_a_place(row.neighbor)
    if first.contains(second) or second.contains(first) {
      fail InvalidRow.overlapping(row.place, row.neighbor)
    }

    by_place.get_or_insert(first, []).push(second)
    by_place.get_or_insert(second, []).push(first)
  }

  Neighbors { by_place }
}

// The places that share a row with exactly this one.
pub fn Neighbors.beside(self, place: Place) -> [Place] { @by_place.get(place) else [] }

// Every place that the table names.
pub fn Neighbors.places(self) -> List<Place> { @by_place.keys() }
