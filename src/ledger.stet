// All the deliveries, each as the files now judge it.
import unicode { name_key }
import ./days { Day }
import ./deliveries { Delivery, Standing }
import ./kitchen { Event, Product }

// A row of deliveries.csv.
pub data Recorded {
  row: Size,
  delivery: Delivery,
  removed_on: Day?,
  // These are her own columns, which may be all that tells two deliveries apart.
  notes: List<(Text, Text)> = [],
}

// Whether they read the same, wherever they are in the sheet.
fn Recorded.reads_as(self, other: Recorded) -> Bool {
  @delivery == other.delivery and @removed_on == other.removed_on and @notes == other.notes
}

pub data Entry {
  recorded: Recorded,
  standing: Standing,
  // The positions of its event, and of the product that now has its stock code.
  event_at: Size?,
  product_at: Size?,
  // The last day on which its event may be held.
  needed_until: Day,
}

pub fn judge_all(rows: [Recorded], events: [Event], products: [Product]) -> List<Entry> {
  claim result.size == rows.size
  claim every at, entry in result {
    entry.recorded == rows[at] and is_fairly_judged(entry, events, products)
  }

  index = Index(events, products)
  rows.map(recorded => judge(recorded, index, events, products))
}

// It's REMOVED only if she removed it. Otherwise it's either put to her as changed, or judged for
// an event and a product that are its own.
spec fn is_fairly_judged(entry: Entry, events: [Event], products: [Product]) -> Bool {
  if entry.recorded.removed_on is some(day) { return entry.standing == :removed(day) }
  delivery = entry.recorded.delivery
  entry.standing is :look_again(:event_changed | :product_changed) or any event in events {
    any product in products {
      delivery.is_for(event)
        and delivery.is_of(product)
        and entry.standing == delivery.standing(event, product)
    }
  }
}

// Finds events and products by the `name_key` of their names and stock codes.
type Index {
  events: Map<(Text, Day), Size> = Map(),
  latest_days: Map<Text, Day> = Map(),
  products: Map<Text, Size> = Map(),
}

fn Index.new(events: [Event], products: [Product]) -> Index {
  var index = Index {}
  for at, event in events {
    index.events[(name_key(event.name), event.day)] = at
    edit latest = index.latest_days.get_or_insert(name_key(event.name), event.day)
    latest = max(latest, event.day)
  }

  for at, product in products { index.products[name_key(product.id)] = at }

  index
}

fn judge(recorded: Recorded, index: Index, events: [Event], products: [Product]) -> Entry {
  claim result.recorded == recorded and is_fairly_judged(result, events, products)

  delivery = recorded.delivery
  name = name_key(delivery.event_name)
  event_at: Size? = index.events.get((name, delivery.event_day))
  product_at: Size? = index.products.get(name_key(delivery.stock_code))
  standing: Standing = match (recorded.removed_on, event_at, product_at) {
    (some(day), _, _) => :removed(day)
    (none, some(event), some(product))
      if delivery.is_for(events[event]) and delivery.is_of(products[product]) =>
        delivery.standing(events[event], products[product])
    (none, none, _) => :look_again(:event_changed)
    (none, some(_), _) => :look_again(:product_changed)
  }

  // An event that's no longer on its date may have been postponed to any that has its name.
  needed_until = if event_at is none and index.latest_days.get(name) is some(latest) {
    max(latest, delivery.event_day)
  } else {
    delivery.event_day
  }

  Entry { recorded, standing, event_at, product_at, needed_until }
}

// The groups of the list, in their order. The first two are those that every screen warns of.
pub type Urgency = pull | look_again | other

pub fn Entry.urgency(self, today: Day) -> Urgency {
  claim (result is :pull) == (@standing is :pull and @needed_until >= today)
  claim (result is :look_again) == (@standing is :look_again(_) and @needed_until >= today)

  if @needed_until < today { return :other }
  match @standing {
    :pull => :pull
    :look_again(_) => :look_again
    :approved(_) | :accepted | :removed(_) => :other
  }
}

// The positions of the entries, in the order of the list.
pub fn listed(entries: [Entry], today: Day) -> List<Size> {
  claim result.size == entries.size and every at in 0..entries.size { result.has(at) }
  claim every later in 1..result.size {
    (above, below) = (result[later - 1], result[later])
    Int(entries[above].urgency(today)) < Int(entries[below].urgency(today))
      or (entries[above].urgency(today) == entries[below].urgency(today) and above >= below)
  }

  positions = List.filled_by(entries.size, at => Size(at))
  positions.sorted_by(at => (Int(entries[at].urgency(today)), -at))
}

// Where the highlight goes in a sheet that has been read again. This is only a best guess, so
// nothing is changed by it until she has seen it.
pub fn find_again(before: [Entry], at: Size, after: [Entry]) -> Size? {
  claim if result is some(found) {
    found < after.size and after[found].recorded.delivery.is_like(before[at].recorded.delivery)
  }

  recorded = before[at].recorded
  (was, now) = (peers_of(before, recorded.delivery), peers_of(after, recorded.delivery))
  same_before = was.filter(peer => before[peer].recorded.reads_as(recorded))
  same_now = now.filter(peer => after[peer].recorded.reads_as(recorded))

  // If it's as it was, it may have been sorted among its peers. If not, it has kept its rank.
  if same_now.size == same_before.size and now.size <= was.size {
    same_now[same_before.count(peer => peer < at)]
  } else {
    now.get(was.count(peer => peer < at)) else same_now.first()
  }
}

// A delivery that she has chosen to move or remove. The rows that are like it are its peers. This
// program never changes their order, so its rank among them tells it from the others, even once one
// has been moved or the rows have been renumbered.
pub data Pick { recorded: Recorded, rank: Size, peer_count: Size } where rank < peer_count

pub fn Pick.new(entries: [Entry], at: Size) -> Pick {
  claim result.recorded == entries[at].recorded
  claim result.rank == peers_above(entries, at, result.recorded.delivery)
  claim result.peer_count == peers_above(entries, entries.size, result.recorded.delivery)

  recorded = entries[at].recorded
  peers = peers_of(entries, recorded.delivery)
  rank = peers.find(at) else panic("it's like itself")
  Pick { recorded, rank, peer_count: peers.size }
}

pub fn Pick.moved_to(self, event: Event) -> Pick {
  Pick { ..self, recorded: Recorded { ..@recorded, delivery: @recorded.delivery.moved_to(event) } }
}

// Finds it in a sheet that has been read again, unless it has been changed or removed. If a peer is
// missing, or the notes aren't its own, a peer may have taken its place.
pub fn Pick.find(self, entries: [Entry]) -> Size? {
  claim if result is some(at) {
    at < entries.size
      and entries[at].recorded.delivery == @recorded.delivery
      and entries[at].recorded.removed_on is none
  }

  claim every at in 0..entries.size {
    (result == some(at))
      == (entries[at].recorded.delivery == @recorded.delivery
        and entries[at].recorded.removed_on is none
        and (@peer_count == 1 or entries[at].recorded.notes == @recorded.notes)
        and peers_above(entries, at, @recorded.delivery) == @rank
        and peers_above(entries, entries.size, @recorded.delivery) >= @peer_count)
  }

  peers = peers_of(entries, @recorded.delivery)
  if peers.size < @peer_count { return none }
  at = peers[@rank]
  found = entries[at].recorded
  if @peer_count > 1 and found.notes != @recorded.notes { return none }
  if found.delivery == @recorded.delivery and found.removed_on is none { at } else { none }
}

// A delivery that she has chosen to remove, and its peers as she saw them.
pub data Removal { pick: Pick, peers: List<Recorded> }

pub fn Removal.new(entries: [Entry], at: Size) -> Removal {
  claim result.pick == Pick(entries, at)

  peers = peers_of(entries, entries[at].recorded.delivery)
  Removal { pick: Pick(entries, at), peers: peers.map(peer => entries[peer].recorded) }
}

// Finds it only if its peers read as they did, and any new one reads as it does. A peer that has
// changed could be the very one that she chose, sorted into another place. Nothing is warned of
// once it's removed, so that isn't left to chance.
pub fn Removal.find(self, entries: [Entry]) -> Size? {
  claim result is none or result == @pick.find(entries)

  for rank, at in peers_of(entries, @pick.recorded.delivery) {
    if not entries[at].recorded.reads_as(@peers.get(rank) else @pick.recorded) { return none }
  }

  @pick.find(entries)
}

// Whatever other copies have added, moved or removed, it finds that very row or nothing, and
// nothing only if that row has been moved or removed.
pub proof fn pick_is_never_mistaken(before: [Entry], after: [Entry], at: Size) {
  require at < before.size, keeps_rows(before, after)

  claim Pick(before, at).find(after)
    == if after[at].recorded.delivery == before[at].recorded.delivery
        and after[at].recorded.removed_on is none {
          some(at)
        } else {
          none
        }

  // Its rank is the same, and it has no fewer peers.
  peers_are_kept(before, after, at, before[at].recorded.delivery)
  peers_are_kept(before, after, after.size, before[at].recorded.delivery)
}

// Rows have at most been added at the end, moved to other events or marked REMOVED.
pub spec fn keeps_rows(before: [Entry], after: [Entry]) -> Bool {
  before.size <= after.size and every at, entry in before {
    after[at].recorded.delivery.is_like(entry.recorded.delivery)
      and after[at].recorded.notes == entry.recorded.notes
  }
}

fn peers_of(entries: [Entry], delivery: Delivery) -> List<Size> {
  claim are_peers(result, entries, entries.size, delivery)

  var peers = List<Size>()
  for at, entry in entries {
    // Each peer so far has gone in at its rank.
    invariant are_peers(peers, entries, at, delivery)

    if entry.recorded.delivery.is_like(delivery) { peers.push(at) }
  }

  peers
}

// These are the positions of its peers above `end`, each at its rank.
spec fn are_peers(peers: [Size], entries: [Entry], end: Size, delivery: Delivery) -> Bool {
  peers.size == peers_above(entries, end, delivery)
    and (every rank, at in peers {
      at < end and is_peer(entries, at, delivery) and peers_above(entries, at, delivery) == rank
    })
    and every at in 0..end {
      if is_peer(entries, at, delivery) {
        peers.get(peers_above(entries, at, delivery)) == some(at)
      }
    }
}

spec fn is_peer(entries: [Entry], at: Int, delivery: Delivery) -> Bool {
  0 <= at < entries.size and entries[at].recorded.delivery.is_like(delivery)
}

spec fn peers_above(entries: [Entry], end: Int, delivery: Delivery) -> Int {
  claim result >= 0

  if end <= 0 { return 0 }
  peers_above(entries, end - 1, delivery) + if is_peer(entries, end - 1, delivery) { 1 } else { 0 }
}

proof fn peers_are_kept(before: [Entry], after: [Entry], end: Size, delivery: Delivery) {
  require keeps_rows(before, after)

  claim peers_above(before, end, delivery) <= peers_above(after, end, delivery)
  claim if end <= before.size {
    peers_above(before, end, delivery) == peers_above(after, end, delivery)
  }

  claim if end >= before.size {
    peers_above(before, end, delivery) == peers_above(before, before.size, delivery)
  }

  if end > 0 { peers_are_kept(before, after, end - 1, delivery) }
}
