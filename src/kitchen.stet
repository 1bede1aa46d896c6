// Everything that the supervisor has loaded.
import unicode
import ./days { Day }
import ./ledger { Entry }
import ./makers { Maker }
import ./papers { Papers }
import ./policies { Policy }
import ./wording { tidy }

pub data Event { name: Text, day: Day, policy: Policy }

pub fn Event.is_same(self, other: Event) -> Bool {
  unicode.name_key(@name) == unicode.name_key(other.name) and @day == other.day
}

// Products of one `kind` can stand in for each other.
pub data Product {
  id: Text,
  name: Text,
  maker: Frozen<Maker>,
  kind: Text,
  papers: Papers = Papers {},
}

// A stock code that's been given to something else isn't the product that she chose.
pub fn Product.is_same(self, other: Product) -> Bool {
  @id == other.id and @name == other.name and @maker.name == other.maker.name
}

pub data Kitchen { events: List<Event>, products: List<Product>, deliveries: List<Entry> }

// Returns the position of the product whose whole stock code she has typed.
pub fn Kitchen.find_stock_code(self, query: Str) -> Size? {
  code = unicode.name_key(tidy(query))
  @products.find_where(product => unicode.name_key(product.id) == code)
}

// Returns the positions of the products that have every word of `query` somewhere in them. One
// whose whole stock code it is comes first.
pub fn Kitchen.search(self, query: Str) -> List<Size> {
  words = unicode.name_key(tidy(query))
  var found = List<Size>()
  for at, product in @products {
    text = unicode.name_key("{product.id} {product.name} {product.maker.name} {product.kind}")
    if words.words().all(word => text.contains(word)) { found.push(at) }
  }

  named = @find_stock_code(query)
  found.sorted_by(at => at != named)
}
