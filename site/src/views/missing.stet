// Choosing which parcels are missing.
import icons { Icon }
import unicode
import widgets/combobox { Option }
import widgets/toasts
import ../desk
import ../rules/items { tidy_label }

const most_labels_offered = 30

fn option(label: Str) -> Option { Option { value: label, label } }

// Enter takes the list's first row until an arrow key is pressed, so that row adds just what was
// typed. Its value ends in a space, or the list would leave it out once that parcel is missing.
fn typed_row(typed: Str) -> Option {
  label = if typed.is_empty() { "Type a label, or pick one" } else { "Add “{typed}”" }
  Option { value: "{typed} ", label }
}

fn rows_for(typed: Str) -> List<Option> {
  matches = desk.known_items.filter(
    item => item.kind == :parcel and item.name.contains(typed) and not desk.is_missing(item)
  )
  if matches.is_empty() { return [] }
  [typed_row(typed)] + matches[..min(most_labels_offered, matches.size)].map(it => option(it.name))
}

// A pasted list may have spaces between its labels.
fn choose(options: [Option]) {
  labels = options.flat_map(it => unicode.words(it.value).map(word => tidy_label(word)))
  if labels.first_where(label => desk.is_container(label)) is some(container) {
    toasts.show("{container} is a container. Add the parcels that were in it.", kind: :warning)
  }

  // More may be saved than is shown, so only the difference is passed on.
  shown = desk.missing.map(parcel => parcel.name)
  desk.change_missing(
    added: labels.filter(label => not shown.has(label) and not desk.is_container(label)),
    removed: shown.filter(label => not labels.has(label)),
  )
}

pub view ContainerWarnings() {
  if desk.labels_to_warn_of.is_empty() { return }
  <div class="misread" role="status" tabindex="-1">
    for label in desk.labels_to_warn_of {
      <div class="alert warning">
        <Icon name={icons.triangle_alert}/>
        <p>
          "{label} is missing but is read as a container, so it isn't searched for. Check the scans."
        </p>
        <button class="small" on.click={desk.change_missing(removed: [copy label])}>
          "Take {label} off the missing parcels"
        </button>
      </div>
    }
  </div>
}

pub view MissingPicker() {
  var typed = ""

  // A paste would leave the arrow keys' row active for Enter to take, so it puts the list away.
  var is_offering = true
  live rows = if @is_offering { rows_for(tidy_label(@typed)) } else { [] }

  <div class="picker">
    <h3>"Missing parcels"</h3>
    <combobox.MultiSelect
      aria-label="Missing parcels"
      placeholder="Add labels"
      allows_custom
      chosen={desk.missing.map(parcel => option(parcel.name))}
      options={@rows}
      on.search={(@typed, @is_offering) = (value, true)}
      on.paste={@is_offering = false}
      on.blur={@is_offering = true}
      on.keydown.down={@is_offering = true}
      on.keydown.up={@is_offering = true}
      on.change={choose(value)}
    />
  </div>
}
