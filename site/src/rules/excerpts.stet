// Picks out the few scans that bear on a thing, so that thousands of theories needn't each play the
// whole day. Each `for_` function gives an excerpt that answers one question as the whole day does.
import ./history { History }
import ./items { Item }
import ./ledger { Ledger }
import ./theories { Theory }

// `holders` and `contents` have all that a thing was ever packed directly into, and all that ever
// was into it. The numbers are positions in the history.
data Entry {
  read_at: List<Size> = [],
  counted_at: List<Size> = [],
  contents_read_at: List<Size> = [],
  holders: Set<Item> = Set(),
  contents: Set<Item> = Set(),
}

pub type Index { pub readonly record: History, entries: Map<Item, Entry> }

pub fn Index.of(record: History) -> Index {
  var ledger = Ledger(), entries = Map<Item, Entry>()
  for position, scan in record.scans {
    for item in scan.labels() {
      entries.get_or_insert(item, Entry {}).read_at.push(position)
      if ledger.holder(item) is some(holder) { entries[holder].contents_read_at.push(position) }
    }

    if scan.action is :counted(_) { entries[scan.item].counted_at.push(position) }
    if scan.action is :packed(container) {
      entries[scan.item].holders.add(container)
      entries[container].contents.add(scan.item)
    }

    ledger.add(scan)
  }

  Index { record, entries }
}

fn Index.entry(self, item: Item) -> read Entry {
  @entries.get(item) else panic("only things that have been scanned are looked up")
}

pub fn Index.read_at(self, item: Item) -> [Size] { @entry(item).read_at }

pub fn Index.counted_at(self, container: Item) -> [Size] { @entry(container).counted_at }

// The scans that read something while it was recorded directly inside the container.
pub fn Index.contents_read_at(self, container: Item) -> [Size] {
  @entry(container).contents_read_at
}

// Whether the count at this position found anything inside.
pub fn Index.is_tally(self, position: Size) -> Bool {
  @record.scans[position].action != :counted(0)
}

// The thing, and every container that may ever have been around it.
pub fn Index.around(self, item: Item) -> List<Item> {
  Set.of([item] + @entry(item).holders.keys().flat_map(holder => @around(holder))).keys()
}

// The thing, and all that may ever have been inside it.
pub fn Index.within(self, item: Item) -> List<Item> {
  Set.of([item] + @entry(item).contents.keys().flat_map(inner => @within(inner))).keys()
}

// The scans that say where a thing was at each moment, really or by assumption.
pub fn Index.for_whereabouts(self, item: Item) -> History { @scans_of(@around(item)) }

// The scans that give a theory the same verdict, supporting counts and destination as the whole
// history does.
pub fn Index.for_verdict(self, theory: Theory) -> History {
  things = @involved(theory)

  // An empty scan lacks all that's inside, so only another count depends on what else was there.
  counted = things.filter(it => @counted_at(it).any(at => @is_tally(at)))
  @excerpt(things.flat_map(it => @read_at(it)) + counted.flat_map(it => @contents_read_at(it)))
}

// The scans that give a theory the very same trial as the whole history does. Its card says how
// many things a container should have held, so this has all that was ever in one.
pub fn Index.for_card(self, theory: Theory) -> History {
  things = @involved(theory)
  @excerpt(things.flat_map(it => @read_at(it)) + things.flat_map(it => @contents_read_at(it)))
}

// The scans that could overtake the stray that a theory leads to. `strayed` is its container, or
// one around that.
pub fn Index.for_overtaking(self, theory: Theory, strayed: Item) -> History {
  @scans_of(@within(theory.item) + @around(theory.container).filter(it => it.fits_in(strayed)))
}

// What a theory moves, where it puts that, and all that may ever have been around those.
fn Index.involved(self, theory: Theory) -> List<Item> {
  inner = @within(theory.item) + [theory.container]
  Set.of(inner.flat_map(it => @around(it))).keys()
}

fn Index.scans_of(self, things: [Item]) -> History {
  @excerpt(things.flat_map(item => @read_at(item)))
}

fn Index.excerpt(self, positions: [Size]) -> History { @record.excerpt(Set.of(positions).keys()) }
