// What the clerk is looking at: which moment, which item, which theory and whose places. None of it
// is saved.
import ./desk
import ./rules/history
import ./rules/items { Item }
import ./rules/ledger { Ledger }
import ./rules/outline
import ./rules/search
import ./rules/theories { Theory }
import ./sample

const playing_step = 800ms

pub table Panel | title: Str {
  clues         | "Clues"
  trail         | "Trail"
  theories      | "Theories"
  scans         | "All scans"
}

var chosen_time = opening_time()
pub var is_playing = false
pub var selected: Item? = none
pub var panel = Panel.clues
var chosen_theory: Theory? = none

// The lost thing whose clue has led to its suggestions.
pub var suggested_for: Item? = none

// The one parcel whose places are listed, or none for them all.
pub var chosen_parcel: Item? = none

pub live places = if @chosen_parcel is some(parcel) {
  search.places_for(parcel, desk.places, desk.ticks)
} else {
  desk.places
}

pub live last_step = max(0, desk.moments.size - 1)

// The position in `desk.moments` of the moment that's shown, which is the last until one is chosen.
pub live step = if @chosen_time is some(time) {
  desk.moments.find_last_where(moment => moment <= time) else 0
} else {
  @last_step
}

pub live now = desk.moments.get(@step)

// The theory that the outline shows in place of the record.
pub live theory = desk.theories.first_where(it => it == @chosen_theory)

pub live scans = if @theory is some(shown) {
  shown.applied_to(desk.record)
} else {
  desk.record.scans
}

live scans_so_far = if @now is some(time) {
  @scans[..history.count_until(@scans, time)].list()
} else {
  []
}

pub live scans_now = @scans_so_far.filter(scan => scan.time == @now and scan.is_real())
pub live entries = outline.outline(Ledger.after(@scans_so_far))

fn opening_time() -> Moment? {
  if desk.is_sample { sample.opening_time } else { none }
}

pub fn start_over() {
  (@chosen_time, @is_playing) = (opening_time(), false)
  (@selected, @panel, @chosen_theory, @suggested_for) = (none, :clues, none, none)
  @chosen_parcel = none
}

pub fn go_to(time: Moment) {
  @chosen_time = time
  @is_playing = false
}

pub fn go_to_step(wanted: Int) { go_to(desk.moments.get(wanted) else return) }

pub fn select(item: Item) { (@selected, @panel) = (item, :trail) }

pub fn show_panel(chosen: Panel) { (@panel, @suggested_for) = (chosen, none) }

pub fn show_suggestions(lost: Item?) { (@panel, @suggested_for) = (:theories, lost) }

pub fn choose_parcel(parcel: Item?) { @chosen_parcel = parcel }

// A parcel can stop being missing in many ways, and in another tab. It isn't chosen if it comes
// back.
task drop_found_parcel {
  run while @chosen_parcel is some(parcel) and not desk.is_missing(parcel)

  @chosen_parcel = none
}

pub fn show_record() { @chosen_theory = none }

pub fn show_theory(shown: Theory) {
  (@chosen_theory, @selected, @panel, @suggested_for) = (shown, shown.item, :theories, none)
  go_to(if @now is some(time) and time > shown.from { time } else { shown.from })
}

pub fn play_or_pause() {
  if not @is_playing and @step == @last_step { go_to_step(0) }
  @is_playing = not @is_playing
}

task play {
  run while @is_playing

  while @step < @last_step {
    await sleep(playing_step)
    @chosen_time = desk.moments.get(@step + 1)
  }

  @is_playing = false
}
