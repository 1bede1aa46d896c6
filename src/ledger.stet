// All the deliveries, each as the files now judge it.
import unicode { name_key }
import ./days { Day }
import ./deliveries { Delivery, Standing }
import ./kitchen { Event, Product }

// A row of deliveries.csv.
pub data Recorded {
  row: Size,
  delivery: Delivery,
  removed_on: Day?,
  // These are her own columns, which may be all that tells two deliveries apart.
  notes: List<(Text, Text)> = [],
}

pub data Entry {
  recorded: Recorded,
  standing: Standing,
  // The positions of its event, and of the product that now has its stock code.
  event_at: Size?,
  product_at: Size?,
  // The last day on which its event may be held.
  needed_until: Day,
}

pub fn judge_all(rows: [Recorded], events: [Event], products: [Product]) -> List<Entry> {
  claim result.size == rows.size
  claim every at, entry in result {
    entry.recorded == rows[at] and is_fairly_judged(entry, events, products)
  }

  index = Index(events, products)
  rows.map(recorded => judge(recorded, index, events, products))
}

// It's REMOVED only if she removed it. Otherwise it's either put to her as changed, or judged for
// an event and a product that are its own.
spec fn is_fairly_judged(entry: Entry, events: [Event], products: [Product]) -> Bool {
  if entry.recorded.removed_on is some(day) { return entry.standing == :removed(day) }
  delivery = entry.recorded.delivery
  entry.standing is :look_again(:event_changed | :product_changed) or any event in events {
    any product in products {
      delivery.is_for(event)
        and delivery.is_of(product)
        and entry.standing == delivery.standing(event, product)
    }
  }
}

// Finds events and products by the `name_key` of their names and stock codes.
type Index {
  events: Map<(Text, Day), Size> = Map(),
  latest_days: Map<Text, Day> = Map(),
  products: Map<Text, Size> = Map(),
}

fn Index.new(events: [Event], products: [Product]) -> Index {
  var index = Index {}
  for at, event in events {
    index.events[(name_key(event.name), event.day)] = at
    edit latest = index.latest_days.get_or_insert(name_key(event.name), event.day)
    latest = max(latest, event.day)
  }

  for at, product in products { index.products[name_key(product.id)] = at }

  index
}

fn judge(recorded: Recorded, index: Index, events: [Event], products: [Product]) -> Entry {
  claim result.recorded == recorded and is_fairly_judged(result, events, products)

  delivery = recorded.delivery
  name = name_key(delivery.event_name)
  event_at: Size? = index.events.get((name, delivery.event_day))
  product_at: Size? = index.products.get(name_key(delivery.stock_code))
  standing: Standing = match (recorded.removed_on, event_at, product_at) {
    (some(day), _, _) => :removed(day)
    (none, some(event), some(product))
      if delivery.is_for(events[event]) and delivery.is_of(products[product]) =>
        delivery.standing(events[event], products[product])
    (none, none, _) => :look_again(:event_changed)
    (none, some(_), _) => :look_again(:product_changed)
  }

  // An event that's no longer on its date may have been postponed to any that has its name.
  needed_until = if event_at is none and index.latest_days.get(name) is some(latest) {
    max(latest, delivery.event_day)
  } else {
    delivery.event_day
  }

  Entry { recorded, standing, event_at, product_at, needed_until }
}

// The groups of the list, in their order. The first two are those that every screen warns of.
pub type Urgency = pull | look_again | other

pub fn Entry.urgency(self, today: Day) -> Urgency {
  claim (result is :pull) == (@standing is :pull and @needed_until >= today)
  claim (result is :look_again) == (@standing is :look_again(_) and @needed_until >= today)

  if @needed_until < today { return :other }
  match @standing {
    :pull => :pull
    :look_again(_) => :look_again
    :approved(_) | :accepted | :removed(_) => :other
  }
}

// The positions of the entries, in the order of the list.
pub fn listed(entries: [Entry], today: Day) -> List<Size> {
  claim result.size == entries.size and every at in 0..entries.size { result.has(at) }
  claim every later in 1..result.size {
    (above, below) = (result[later - 1], result[later])
    Int(entries[above].urgency(today)) < Int(entries[below].urgency(today))
      or (entries[above].urgency(today) == entries[below].urgency(today) and above >= below)
  }

  positions = List.filled_by(entries.size, at => Size(at))
  positions.sorted_by(at => (Int(entries[at].urgency(today)), -at))
}
