// A theory says that something was really in another container, from some moment on.
import json { Json }
import ./history { History }
import ./items { Item }
import ./meaning { is_in_order }
import ./scans { Scan }

pub data Theory { item: Item, container: Item, from: Moment } where @item.fits_in(@container)
pub Theory is Json

// The clerk doesn't want this thing suggested for this container, from any moment.
pub data Dismissal { item: Item, container: Item }
pub Dismissal is Json

pub fn Theory.dismissal(self) -> Dismissal { Dismissal { item: @item, container: @container } }

// Returns a copy of the history with the theory in it, just after the scans of its moment.
pub fn Theory.applied_to(self, record: History) -> List<Scan> {
  // The real scans are all there, unchanged and in order, and the theory adds just one stand-in.
  claim result.filter(scan => scan.is_real()) == record.scans
  claim result.size == record.scans.size + 1
  claim result[@position_in(record)].item == @item
  claim result[@position_in(record)].action == :supposed(@container)
  claim result[@position_in(record)].time == @from and is_in_order(result)

  position = @position_in(record)
  stand_in = Scan { line: 0, time: @from, item: @item, action: :supposed(@container) }
  record.scans[..position] + [stand_in] + record.scans[position..]
}

pub fn Theory.position_in(self, record: History) -> Size {
  // It comes after every scan up to its moment, and before every later one.
  claim every position, scan in record.scans { (position < result) == (scan.time <= @from) }

  history.count_until(record.scans, @from)
}

// Editing the scans can leave a theory about things that hadn't been scanned by its moment.
pub fn Theory.applies_to(self, record: History) -> Bool {
  earlier = record.scans[..@position_in(record)]
  [@item, @container].all(item => earlier.any(scan => scan.reads(item)))
}
