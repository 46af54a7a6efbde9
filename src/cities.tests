// Each place is a city and a venue, with a slash between them.
fn settled_names(places: [Str]) -> Text {
  mentions =
    places.map(place => Mention { city: place.cut('/').0, venue: place.cut('/').1 else "" })
  settled = settle(mentions)
  mentions.map(mention => copy (settled.get(mention) else "missing")).join("; ")
}

test "spellings of one city get one name" {
  expect settled_names(["Austin, TX/a", "AUSTIN/b", "Austin, Texas, USA/c", "Austin TX/d"])
    == "Austin; Austin; Austin; Austin"
  expect settled_names(["St. Louis/a", "Saint Louis/a", "St. Louis, USA/b"])
    == "St. Louis; St. Louis; St. Louis"
  expect settled_names(["NYC", "New York City", "New York, NY"]) == "New York; New York; New York"
}

test "cities in two states stay apart, even with a venue of the same name" {
  expect settled_names(["Portland, OR/state", "Portland, Maine/state", "Portland/state"])
    == "Portland, OR; Portland, ME; Portland"
}

test "a city with no region goes by its venue" {
  expect settled_names(["Portland, OR/crystal", "Portland, ME/state", "Portland/crystal"])
    == "Portland, OR; Portland, ME; Portland, OR"
}

test "other regions are one city if they share a venue" {
  expect settled_names(["Berlin, DE/lido", "Berlin, Germany/lido"]) == "Berlin; Berlin"
  expect settled_names(["Paris, FR/olympia", "Paris, France/olympia", "Paris, TX/grand"])
    == "Paris, FR; Paris, FR; Paris, TX"
}

test "every mention gets a name, whatever their order" (mentions: List<Mention>) {
  settled = settle(mentions)
  expect mentions.all(mention => settled.has(mention))
  expect settled == settle(mentions.reversed())
}
