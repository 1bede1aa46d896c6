// Finds a delivery again, in a sheet that has been read afresh. A row has no id, and its number may
// have changed, so it's known by its cells. Its twins are the rows that are alike in all but their
// event, their removal and her notes, itself included. This program never changes their order, so
// its rank among them tells it from the others.
//
// There are three ways to find it, each warier than the last, since a mistake costs more:
//
//                             The highlight      A move                 A removal
//   Since the list was read   follow_highlight   Pick.find              Removal.find
//   only other rows changed   follows it         finds it               finds it
//   a twin was added below    follows it         finds it               only if they read alike
//   a twin's event, removal   follows it         finds it               refuses
//     or notes changed
//   its own notes changed     follows it         only if it's alone     refuses
//   it was moved or removed   follows it         refuses                refuses
//   a twin was deleted        guesses            refuses                refuses
import ./deliveries { Delivery }
import ./kitchen { Event }
import ./ledger { Entry, Recorded }

// This is only a best guess, so nothing is changed by it until she has seen it.
pub fn follow_highlight(before: [Entry], at: Size, after: [Entry]) -> Size? {
  claim if result is some(found) {
    found < after.size and after[found].recorded.delivery.is_like(before[at].recorded.delivery)
  }

  recorded = before[at].recorded
  (was, now) = (twins_of(before, recorded.delivery), twins_of(after, recorded.delivery))
  same_before = was.filter(twin => read_alike(before[twin].recorded, recorded))
  same_now = now.filter(twin => read_alike(after[twin].recorded, recorded))

  // If it's as it was, it may have been sorted among its twins. If not, it has kept its rank.
  if same_now.size == same_before.size and now.size <= was.size {
    same_now[same_before.count(twin => twin < at)]
  } else {
    now.get(was.count(twin => twin < at)) else same_now.first()
  }
}

// A delivery that she has chosen, and its place among its twins.
pub data Pick { recorded: Recorded, rank: Size, twin_count: Size } where rank < twin_count

pub fn Pick.new(entries: [Entry], at: Size) -> Pick {
  claim result.recorded == entries[at].recorded
  claim result.rank == twins_above(entries, at, result.recorded.delivery)
  claim result.twin_count == twins_above(entries, entries.size, result.recorded.delivery)

  recorded = entries[at].recorded
  twins = twins_of(entries, recorded.delivery)
  rank = twins.find(at) else panic("it's like itself")
  Pick { recorded, rank, twin_count: twins.size }
}

pub fn Pick.moved_to(self, event: Event) -> Pick {
  Pick { ..self, recorded: Recorded { ..@recorded, delivery: @recorded.delivery.moved_to(event) } }
}

// Finds it unless it has been changed or removed. If a twin is missing, or the notes aren't its
// own, a twin may have taken its place. Other twins may have changed, so that two copies of the
// program can each move one at the same time.
pub fn Pick.find(self, entries: [Entry]) -> Size? {
  claim if result is some(at) {
    at < entries.size
      and entries[at].recorded.delivery == @recorded.delivery
      and entries[at].recorded.removed_on is none
  }

  claim every at in 0..entries.size {
    (result == some(at))
      == (entries[at].recorded.delivery == @recorded.delivery
        and entries[at].recorded.removed_on is none
        and (@twin_count == 1 or entries[at].recorded.notes == @recorded.notes)
        and twins_above(entries, at, @recorded.delivery) == @rank
        and twins_above(entries, entries.size, @recorded.delivery) >= @twin_count)
  }

  twins = twins_of(entries, @recorded.delivery)
  if twins.size < @twin_count { return none }
  at = twins[@rank]
  found = entries[at].recorded
  if @twin_count > 1 and found.notes != @recorded.notes { return none }
  if found.delivery == @recorded.delivery and found.removed_on is none { at } else { none }
}

// A delivery that she has chosen to remove, and its twins as she saw them.
pub data Removal { pick: Pick, twins: List<Recorded> }

pub fn Removal.new(entries: [Entry], at: Size) -> Removal {
  claim result.pick == Pick(entries, at)

  twins = twins_of(entries, entries[at].recorded.delivery)
  Removal { pick: Pick(entries, at), twins: twins.map(twin => entries[twin].recorded) }
}

// Finds it only if its twins read as they did, and any new one reads as it does. A twin that has
// changed could be the very one that she chose, sorted into another place. Nothing is warned of
// once it's removed, so that isn't left to chance.
pub fn Removal.find(self, entries: [Entry]) -> Size? {
  claim result is none or result == @pick.find(entries)

  for rank, at in twins_of(entries, @pick.recorded.delivery) {
    if not read_alike(entries[at].recorded, @twins.get(rank) else @pick.recorded) { return none }
  }

  @pick.find(entries)
}

// Whatever other copies have added, moved or removed, it finds that very row or nothing, and
// nothing only if that row has been moved or removed.
pub proof fn pick_is_never_mistaken(before: [Entry], after: [Entry], at: Size) {
  require at < before.size, keeps_rows(before, after)

  claim Pick(before, at).find(after)
    == if after[at].recorded.delivery == before[at].recorded.delivery
        and after[at].recorded.removed_on is none {
          some(at)
        } else {
          none
        }

  // Its rank is the same, and it has no fewer twins.
  twins_are_kept(before, after, at, before[at].recorded.delivery)
  twins_are_kept(before, after, after.size, before[at].recorded.delivery)
}

// Rows have at most been added at the end, moved to other events or marked REMOVED.
pub spec fn keeps_rows(before: [Entry], after: [Entry]) -> Bool {
  before.size <= after.size and every at, entry in before {
    after[at].recorded.delivery.is_like(entry.recorded.delivery)
      and after[at].recorded.notes == entry.recorded.notes
  }
}

// Whether they read the same, wherever they are in the sheet.
fn read_alike(one: Recorded, other: Recorded) -> Bool {
  one.delivery == other.delivery and one.removed_on == other.removed_on and one.notes == other.notes
}

fn twins_of(entries: [Entry], delivery: Delivery) -> List<Size> {
  claim are_twins(result, entries, entries.size, delivery)

  var twins = List<Size>()
  for at, entry in entries {
    // Each twin so far has gone in at its rank.
    invariant are_twins(twins, entries, at, delivery)

    if entry.recorded.delivery.is_like(delivery) { twins.push(at) }
  }

  twins
}

// These are the positions of its twins above `end`, each at its rank.
spec fn are_twins(twins: [Size], entries: [Entry], end: Size, delivery: Delivery) -> Bool {
  twins.size == twins_above(entries, end, delivery)
    and (every rank, at in twins {
      at < end and is_twin(entries, at, delivery) and twins_above(entries, at, delivery) == rank
    })
    and every at in 0..end {
      if is_twin(entries, at, delivery) {
        twins.get(twins_above(entries, at, delivery)) == some(at)
      }
    }
}

spec fn is_twin(entries: [Entry], at: Int, delivery: Delivery) -> Bool {
  0 <= at < entries.size and entries[at].recorded.delivery.is_like(delivery)
}

spec fn twins_above(entries: [Entry], end: Int, delivery: Delivery) -> Int {
  claim result >= 0

  if end <= 0 { return 0 }
  twins_above(entries, end - 1, delivery) + if is_twin(entries, end - 1, delivery) { 1 } else { 0 }
}

proof fn twins_are_kept(before: [Entry], after: [Entry], end: Size, delivery: Delivery) {
  require keeps_rows(before, after)

  claim twins_above(before, end, delivery) <= twins_above(after, end, delivery)
  claim if end <= before.size {
    twins_above(before, end, delivery) == twins_above(after, end, delivery)
  }

  claim if end >= before.size {
    twins_above(before, end, delivery) == twins_above(before, before.size, delivery)
  }

  if end > 0 { twins_are_kept(before, after, end - 1, delivery) }
}
