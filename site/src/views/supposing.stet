// Making a theory, by a drag or from a list, and saying when the outline shows one.
import icons { Icon }
import widgets/combobox
import widgets/toasts
import ../desk
import ../rules/history
import ../rules/items { Item, tidy_label }
import ../rules/ledger { Ledger }
import ../rules/theories { Theory }
import ../viewing
import ./marks { KindIcon }
import ./words

const most_containers_offered = 30

// Supposes that the item was in the container from the moment that's shown.
pub fn suppose(item: Item, container: Item) {
  from = viewing.now else return
  if not item.fits_in(container) {
    return toasts.show(
      "A {item.kind.name} doesn't go inside a {container.kind.name}.",
      kind: :warning,
    )
  }

  if viewing.entries.get(item)?.holder == container { return }
  on_record = Ledger.after(desk.record.scans[..history.count_until(desk.record.scans, from)])
  if on_record.holder(item) == container {
    viewing.show_record()
    return toasts.show("That's where the scans have {item.name}.")
  }

  theory = Theory { item, container, from }
  desk.suppose(theory)
  viewing.show_theory(theory)
}

pub view Banner() {
  if viewing.theory is some(theory) {
    <div class="banner showing" role="status">
      <Icon name={icons.flask_conical}/>
      <p>
        "Supposing {theory.item.name} was in {theory.container.name} from {words.when(theory.from)}"
      </p>
      <button class="small" on.click={viewing.show_record()}>"Back to the scans"</button>
    </div>
  } else {
    <div class="banner">
      <Icon name={icons.hand}/>
      <p>"Drag a parcel into another bag to test a theory."</p>
    </div>
  }
}

// This does the same as a drag, for the keyboard or for a container that's far down the outline.
pub view ContainerPicker(item: Item) {
  var typed = ""
  live choices = containers_for(item, tidy_label(@typed))

  now = viewing.now else return

  if item.kind == :truck or not viewing.entries.has(item) { return }
  <combobox.Combobox
    aria-label="Suppose it was in"
    placeholder="Suppose that at {words.when(now)} it was in…"
    mode={:auto_highlight}
    no_options="No other container with that label has been scanned by now."
    text={@typed}
    options={@choices[..min(most_containers_offered, @choices.size)]}
    on.input={@typed = value}
    on.pick={suppose(item, value)}
  >
    view row(container) { <KindIcon kind={container.kind}/> {container.name} }
  </combobox.Combobox>
}

fn containers_for(item: Item, typed: Str) -> List<Item> {
  holder = viewing.entries.get(item)?.holder
  others = viewing.entries.keys()
    .filter(it => item.fits_in(it) and it != holder and it.name.contains(typed))
  others.sorted_by(it => Int(it.kind))
}
