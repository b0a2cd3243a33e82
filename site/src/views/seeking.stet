// Choosing whose places are listed: one missing parcel's, or all of them.
import icons { Icon }
import widgets/combobox
import ../desk
import ../rules/items { Item, tidy_label }
import ../viewing

fn label_of(choice: Item?) -> Text { choice?.name else "All missing parcels" }

// The shortest labels come first, so Enter picks P1 and not P10 once P1 has been typed.
fn choices_for(typed: Str) -> List<Item?> {
  wanted = tidy_label(typed)
  parcels = desk.missing
    .filter(parcel => parcel.name.contains(wanted))
    .sorted_by(parcel => (parcel.name.size, parcel.name[..]))
    .map(parcel => some(parcel))
  if wanted.is_empty() { [none] + parcels } else { parcels }
}

pub view ParcelPicker() {
  // The field holds only a search, and shows the choice whenever it's empty.
  var typed = ""
  live choices = choices_for(@typed)

  fn choose(choice: Item?) {
    // Choosing a parcel changes nothing that's saved.
    claim never uses Storage

    viewing.choose_parcel(choice)
    @typed = ""
  }

  if desk.missing.is_empty() { return }

  // The focus stays here when "Show all" goes.
  <div class="seeking" tabindex="-1">
    <label for="chosen-parcel">"Places for"</label>
    <div class="input">
      <Icon name={icons.search}/>
      <combobox.Combobox
        id="chosen-parcel"
        placeholder={label_of(viewing.chosen_parcel)}
        mode={:auto_highlight}
        no_options=""
        popup_label="Missing parcels to choose from"
        text={@typed}
        options={@choices}
        checked={[viewing.chosen_parcel]}
        on.input={@typed = value}
        on.pick={choose(value)}
        on.blur={@typed = ""}
      >
        view row(choice) { {label_of(choice)} }
      </combobox.Combobox>
    </div>
    if viewing.chosen_parcel is not none {
      <button class="small" on.click={choose(none)}>"Show all"</button>
    }
  </div>

  // The combobox's own message would go at Enter, leaving a wrong label over another's places.
  <div role="status">
    if @choices.is_empty() { <p class="miss">"No missing parcel has that label."</p> }
  </div>
}
