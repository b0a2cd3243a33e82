// The small marks that mean the same thing everywhere on the page.
import icons { Icon }
import ../rules/items { Kind }
import ../rules/scans { Evidence }

pub view KindIcon(kind: Kind) {
  match kind {
    :parcel => <Icon name={icons.package}/>
    :bag => <Icon name={icons.shopping_bag}/>
    :cage => <Icon name={icons.grid_3x3}/>
    :truck => <Icon name={icons.truck}/>
  }
}

// Every sighting is labeled by this view, so an inherited one always says that it's assumed.
pub view EvidenceTag(evidence: Evidence) {
  match evidence {
    :direct => <span class="tag direct">"Scanned"</span>
    :assumed(via) => <span class="tag assumed">"Assumed from {via.name}"</span>
  }
}
