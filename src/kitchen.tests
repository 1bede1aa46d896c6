import ./fixtures { sample_kitchen }

fn ids_for(query: Str) -> List<Text> {
  records = sample_kitchen()
  records.search(query).map(at => records.products[at].id)
}

test "each word narrows the products, in any order or case" {
  expect ids_for("").size == 8
  expect ids_for("CHOC") == ["CHIP-10", "CHUNK-5", "BAR-2"]
  expect ids_for(" bright  choc") == ["CHUNK-5"]
  expect ids_for("tom-6") == ["TOM-6"]
  expect ids_for("herring").is_empty()
}
