import ./manifest { PageFile }

fn index_of(name: Label, predicate: Str, line_count: Size) -> Index {
  pages = Map.of_pairs([(0, PageFile { number: 1, line_count })])
  Index { name, predicate: Predicate(predicate), pages }
}

fn chosen_for(filter: Str) -> Text? {
  indexes = [
    index_of("open", "status = open", 50),
    index_of("rush", "status = open and priority >= high", 5),
    index_of("bulk", "quantity > 100", 5),
  ]
  choose(indexes, syntax.parse(filter))?.name
}

test "the smallest index that covers the filter is chosen, and the oldest wins a tie" {
  expect chosen_for("status = open") == "open"
  expect chosen_for("status = open and priority = urgent") == "rush"
  expect chosen_for("status = open and quantity = 500") == "bulk"
  expect chosen_for("status = open and quantity = 500 and priority = urgent") == "rush"
  expect chosen_for("priority = urgent") is none
  expect chosen_for("status = open or quantity > 100") is none
}

test "an index from before aisle order is outdated only if it has a range of shelves" {
  field: Str = each("item", "shelf", "picker")
  operator: Str = each("=", "!=", "<", "<=", ">", ">=")
  comparison = "{field} {operator} A-2"
  earlier = index_of("old", each(comparison, "id = 1 or id > 5 and {comparison}"), 5)
  expect earlier.is_outdated() == (field == "shelf" and operator != "=" and operator != "!=")
  expect not Index("new", earlier.predicate).is_outdated()
}
