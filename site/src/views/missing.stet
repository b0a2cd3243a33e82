// Choosing which parcels are missing.
import unicode
import widgets/combobox { Option }
import widgets/toasts
import ../desk
import ../rules/reading

const most_suggestions = 30

fn option(label: Str) -> Option { Option { value: label, label } }

// A pasted list may have spaces between its labels.
fn choose(options: [Option]) {
  labels = options.flat_map(it => unicode.words(it.value).map(word => reading.tidy_label(word)))
  if labels.first_where(label => desk.is_container(label)) is some(container) {
    toasts.show("{container} is a container. Add the parcels that were in it.", kind: :warning)
  }

  desk.set_missing(labels.filter(label => not desk.is_container(label)))
}

pub view MissingPicker() {
  var typed = ""
  live matches = desk.known_items.filter(
    item => item.kind == :parcel and item.name.contains(reading.tidy_label(@typed))
  )

  <div class="picker">
    <h3>"Missing parcels"</h3>
    <combobox.MultiSelect
      aria-label="Missing parcels"
      placeholder="Add labels"
      allows_custom
      chosen={desk.missing.map(parcel => option(parcel.name))}
      options={@matches[..min(most_suggestions, @matches.size)].map(item => option(item.name))}
      on.search={@typed = value}
      on.change={choose(value)}
    />
  </div>
}
