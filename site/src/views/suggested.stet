// The theories that the page has found by itself.
import ../desk
import ../rules/candidates { Candidate }
import ../rules/items { Item }
import ../rules/scans { Scan }
import ../rules/suggestions { Suggestion }
import ../rules/theories { Theory }
import ../viewing
import ./marks { ItemLink, TimeLink }
import ./words

const rivals_at_first = 5

live all_cards = suggestions.with_rivals_together(desk.suggested)
live times_suggested = count_each(desk.suggested)

// The lost thing whose clue has led here, for as long as it has a suggestion.
live featured = if viewing.suggested_for is some(item) and @times_suggested.has(item) {
  item
} else {
  none
}

// If one thing is featured, these are just its cards, and it's first among its rivals.
live cards = if @featured is some(item) {
  @all_cards
    .filter(card => card.any(it => it.candidate.theory.item == item))
    .map(card => card.sorted_by(it => it.candidate.theory.item != item))
} else {
  @all_cards
}

fn count_each(all: [Suggestion]) -> Map<Item, Int> {
  var times = Map<Item, Int>()
  for suggestion in all {
    times.get_or_insert(suggestion.candidate.theory.item, 0) += 1
  }

  times
}

fn go_to_suggestions(lost: Item?) {
  viewing.show_suggestions(lost)
  Window.focus("suggestions")
  Window.scroll_to("suggestions")
}

// This goes on a clue's card.
pub view SuggestionsLink(lost: Item) {
  times = @times_suggested.get(lost) else return
  text = "{times.with_noun("suggestion", "suggestions")} for {lost.name}"

  <p class="lead-on">
    <button class="link" on.click={go_to_suggestions(lost)}>"See {text}"</button>
  </p>
}

fn keep(theory: Theory) {
  desk.suppose(theory)
  viewing.show_theory(theory)
  Window.focus("shown-theory")
}

pub view Suggestions() {
  if @cards.is_empty() { return }
  <section class="suggestions" aria-label="Suggestions" tabindex="-1">
    <header>
      <h3 id="suggestions" tabindex="-1">
        if @featured is some(item) {
          "Suggested for {item.name}"
        } else {
          "Suggested by high counts"
        }
      </h3>
      if @featured is not none {
        <button class="link" on.click={go_to_suggestions(none)}>"See all suggestions"</button>
      }
    </header>
    <p class="hint">"These are guesses. A surplus may be somebody else's parcel."</p>
    for card in @cards key key_of(card[0]) {
      if card.size == 1 {
        <SuggestionCard suggestion={card[0]}/>
      } else {
        <RivalsCard rivals={card}/>
      }
    }
  </section>
}

fn key_of(first: Suggestion) -> Text {
  theory = first.candidate.theory
  if first.has_rivals { theory.container.name } else { words.title(theory) }
}

view SuggestionCard(suggestion: Suggestion) {
  live theory = suggestion.candidate.theory

  <article class="suggestion">
    <header>
      <h4>{words.title(@theory)}</h4>
      <span class="hint start">"from " <TimeLink time={@theory.from}/></span>
      <span class="tag">"Suggested"</span>
    </header>
    <Counts counts={suggestion.candidate.counts}/>
    if not suggestion.candidate.is_supported {
      <p class="hint">"The evidence is mixed. Keep it to see what's against it."</p>
    }
    if suggestion.has_rivals {
      <p class="hint">"Other things that aren't suggested may have taken the room."</p>
    }
    <footer><Choices theory={@theory}/></footer>
  </article>
}

view RivalsCard(rivals: [Suggestion]) {
  var is_open = false
  live container = rivals[0].candidate.theory.container.name
  live counts = Set.of(rivals.flat_map(it => it.candidate.counts)).keys().sorted_by(it => it.time)
  live shown = if @is_open { rivals.size } else { min(rivals.size, rivals_at_first) }

  <article class="suggestion">
    <header>
      <h4>"{rivals.size} rivals for {@container}"</h4>
      <span class="tag">"Suggested"</span>
    </header>
    <Counts counts={@counts}/>
    <p class="hint">
      "There isn't room for them all. "
      if rivals.size > rivals_at_first {
        label = if @is_open { "Show fewer" } else { "Show all {rivals.size}" }
        <button
          class="link"
          aria-label="{label} for {@container}"
          aria-expanded={@is_open}
          on.click={@is_open = not @is_open}
        >
          {label}
        </button>
      }
    </p>
    <ul class="bare rivals">
      for rival in rivals[..@shown] key rival.candidate.theory.item.name {
        <RivalRow candidate={rival.candidate} names_counts={@counts.size > 1}/>
      }
    </ul>
  </article>
}

view RivalRow(candidate: Candidate, names_counts: Bool) {
  <li class.featured={@featured == candidate.theory.item}>
    <p>
      <ItemLink item={candidate.theory.item}/>
      <span class="hint start">
        " from "
        <TimeLink time={candidate.theory.from}/>
        if names_counts {
          ", counted at {candidate.counts.map(it => words.when(it.time)).join(" and ")}"
        }
        if not candidate.is_supported { ", with mixed evidence" }
      </span>
    </p>
    <Choices theory={candidate.theory}/>
  </li>
}

view Counts(counts: [Scan]) {
  for count in desk.high_counts.filter(it => counts.has(it.scan)) key count.scan.line {
    <p class="count">
      <TimeLink time={count.scan.time}/>
      " {words.event(count.scan)}{words.at_place(count.scan)}, which is {count.surplus} too many."
    </p>
  }
}

view Choices(theory: Theory) {
  <button
    class="small ghost"
    aria-label="Dismiss {words.title(theory)}"
    on.click={desk.dismiss(theory.dismissal())}
  >
    "Dismiss"
  </button>
  <button class="small" aria-label="Keep {words.title(theory)}" on.click={keep(copy theory)}>
    "Keep"
  </button>
}

// These are listed even if the scans no longer have their labels, since an edit may bring those
// back.
pub view Dismissals() {
  if desk.dismissed.is_empty() { return }
  <section class="dismissed" aria-label="Dismissed suggestions" tabindex="-1">
    <h3>"Dismissed suggestions"</h3>
    <ul class="bare">
      for index, dismissal in desk.dismissed key index {
        title = "{dismissal.item.name} in {dismissal.container.name}"
        <li>
          <p>{title}</p>
          <button
            class="small ghost"
            aria-label="Restore {title}"
            on.click={desk.restore(copy dismissal)}
          >
            "Restore"
          </button>
        </li>
      }
    </ul>
  </section>
}
