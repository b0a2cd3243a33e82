// The outline of places, containers and parcels at the moment that's shown.
import icons { Icon }
import extra/tree_view
import extra/tree_view/movable
import extra/viewers/trees
import widgets/toasts
import ../desk
import ../rules/outline { Entry, Spot }
import ../viewing
import ./rows { ItemRow, Wall }
import ./supposing

// One row of the tree. A label never has a space in it, so it can't clash with a place's id.
data Node { id: Text, label: Text, parent: Text?, is_branch: Bool, starts_open: Bool }

// The branches that the clerk has opened or closed, which stay that way as time moves.
var opened_by_hand = Map<Text, Bool>()

live by_label = Map.of(viewing.entries.values(), entry => (entry.item.name, entry))
live nodes = spots().map(spot_node) + viewing.entries.values().map(entry => item_node(entry))
live last_child = Map.of(@nodes, node => (node.parent else "", node.id))
live open_ids = @nodes.filter(node => is_open(node)).map(node => node.id)

fn missing_in(entry: Entry) -> Int { entry.parcels.count(parcel => desk.is_missing(parcel)) }

fn is_open(node: Node) -> Bool {
  node.is_branch and (@opened_by_hand.get(node.id) else node.starts_open)
}

fn keep_open(ids: [Text]) {
  wanted = Set.of(ids)
  for node in copy @nodes {
    if node.is_branch and wanted.has(node.id) != is_open(node) {
      @opened_by_hand[node.id] = wanted.has(node.id)
    }
  }
}

// The spots that are supposed to have a missing parcel come first.
fn spots() -> List<Spot> {
  entries = viewing.entries.values()
  wanted = entries.filter(entry => desk.is_missing(entry.item)).map(entry => entry.spot)
  var all = List<Spot>()
  for entry in entries {
    if not all.has(entry.spot) { all.push(entry.spot) }
  }

  all.sorted_by(spot => (spot != :unaccounted, not wanted.has(spot), spot_label(spot)))
}

fn spot_label(spot: Spot) -> Text {
  match spot {
    :at(place) => place
    :unplaced => "Place not recorded"
    :unaccounted => "Unaccounted for"
  }
}

fn spot_id(spot: Spot) -> Text {
  match spot {
    :at(place) => "at {place}"
    :unplaced => "no place"
    :unaccounted => "not found"
  }
}

fn spot_node(spot: Spot) -> Node {
  Node {
    id: spot_id(spot),
    label: spot_label(spot),
    parent: none,
    is_branch: true,
    starts_open: true,
  }
}

fn item_node(entry: Entry) -> Node {
  Node {
    id: entry.item.name,
    label: entry.item.name,
    parent: entry.holder?.name else spot_id(entry.spot),
    is_branch: entry.item.kind != :parcel,
    starts_open: entry.item.kind != :bag or missing_in(entry) > 0,
  }
}

// The tree is a flat list of rows, so each row draws its own slice of every box that it's in.
fn walls(entry: Entry, row: tree_view.Row) -> List<Wall> {
  var found = List<Wall>(), inner = entry, depth: Int = row.depth
  var is_bottom = row.is_open != true or not @last_child.has(row.id)
  if entry.item.kind != :parcel {
    found.push(Wall { depth, evidence: entry.sighting.evidence, is_top: true, is_bottom })
  }

  while inner.holder is some(holder) {
    is_bottom = is_bottom and @last_child.get(holder.name) == inner.item.name
    inner = @by_label.get(holder.name) else break
    depth -= 1
    found.push(Wall { depth, evidence: inner.sighting.evidence, is_top: false, is_bottom })
  }

  found
}

fn drop(move: movable.Move) {
  item = @by_label.get(move.id)?.item else return toasts.show("A place can't be moved.")
  container = @by_label.get(move.parent else "")?.item
    else return toasts.show("To test a theory, drop {item.name} onto a container.")
  supposing.suppose(copy item, copy container)
}

pub view Nesting() {
  live content = trees.from_records(
    @nodes,
    node => trees.Item { id: node.id, label: node.label, is_branch: node.is_branch },
    node => node.parent,
  )
  live tree = tree_view.tree(
    @content,
    selected: viewing.selected?.name,
    open: @open_ids,
    selects_branches: true,
    on.select: if @by_label.get(value) is some(entry) { viewing.select(entry.item) },
    on.open: keep_open(value),
  )

  <supposing.Banner/>
  <movable.Movable
    tree={@tree}
    label="Containers and parcels"
    class="nesting"
    on.move={drop(value)}
  >
    view text(row) { <RowText row={row}/> }
  </movable.Movable>
}

view RowText(row: tree_view.Row) {
  if @by_label.get(row.id) is some(entry) {
    <ItemRow entry={entry} is_closed={row.is_open == false} walls={walls(entry, row)}/>
  } else {
    is_lost = row.id == spot_id(:unaccounted)
    <span class="spot" class.lost={is_lost}>
      <Icon name={if is_lost { icons.circle_question_mark } else { icons.map_pin }}/>
      {row.label}
    </span>
  }
}
