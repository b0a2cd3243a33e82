// The small marks that mean the same thing everywhere on the page.
import icons { Icon }
import ../rules/items { Item, Kind }
import ../rules/scans { Evidence }
import ../viewing
import ./words

pub view KindIcon(kind: Kind) {
  match kind {
    :parcel => <Icon name={icons.package}/>
    :bag => <Icon name={icons.shopping_bag}/>
    :cage => <Icon name={icons.grid_3x3}/>
    :truck => <Icon name={icons.truck}/>
  }
}

// Every sighting is labeled by this view, so an inherited one always says that it's assumed.
pub view EvidenceTag(evidence: Evidence) {
  match evidence {
    :direct => <span class="tag direct">"Scanned"</span>
    :assumed(via) => <span class="tag assumed">
      "Assumed" <span class="via">" from {via.name}"</span>
    </span>
  }
}

pub view TimeLink(time: Moment) {
  <button class="link" data-tip="Show this moment" on.click={viewing.go_to(time)}>
    <time>{words.when(time)}</time>
  </button>
}

pub view ItemLink(item: Item) {
  <button class="link label" data-tip="Show its trail" on.click={viewing.select(item)}>
    {item.name}
  </button>
}
