// Everything that the supervisor has loaded.
import unicode
import ./days { Day }
import ./makers { Maker }
import ./papers { Papers }
import ./policies { Policy }

pub data Event { name: Text, day: Day, policy: Policy }

// Products of one `kind` can stand in for each other.
pub data Product {
  id: Text,
  name: Text,
  maker: Frozen<Maker>,
  kind: Text,
  papers: Papers = Papers {},
}

pub data Kitchen { events: List<Event>, products: List<Product> }

// Returns the positions of the products that have every word of `query` somewhere in them.
pub fn Kitchen.search(self, query: Str) -> List<Size> {
  words = unicode.name_key(query)
  var found = List<Size>()
  for at, product in @products {
    text = unicode.name_key("{product.id} {product.name} {product.maker.name} {product.kind}")
    if words.words().all(word => text.contains(word)) { found.push(at) }
  }

  found
}
