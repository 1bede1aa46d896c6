import ./fixtures { sample_kitchen }

fn ids_for(query: Str) -> List<Text> {
  records = sample_kitchen()
  records.search(query).map(at => records.products[at].id)
}

test "a product is the same only if its stock code, name and maker all are" {
  products = sample_kitchen().products
  (chips, bars) = (products[0], products[2])
  expect chips.is_same(Product { ..chips, papers: Papers {} })
  expect not chips.is_same(
    each(
      Product { ..chips, id: bars.id },
      Product { ..chips, name: bars.name },
      Product { ..chips, maker: bars.maker },
    )
  )
}

test "each word narrows the products, in any order or case" {
  expect ids_for("").size == 8
  expect ids_for("CHOC") == ["CHIP-10", "CHUNK-5", "BAR-2"]
  expect ids_for(" bright  choc") == ["CHUNK-5"]
  expect ids_for("tom-6") == ["TOM-6"]
  expect ids_for("herring").is_empty()
}

test "a product is found however the quote in its name is typed" {
  quotes: List<Text> = ["\"", "\u{201c}", "\u{201d}", "\u{5f4}"]
  records = fixtures.sample_with("products.csv", "W-1,Badat\u{5f4}z wine,Carmel,wine")
  expect records.search("badat{each(quotes)}z") == [8]
}
