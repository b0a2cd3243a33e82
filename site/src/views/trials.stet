// The clerk's theories, and how each stands up to the later scans.
import icons { Icon }
import ../desk
import ../rules/theories { Theory }
import ../rules/trials { Bearing, Finding, Trial, Verdict }
import ../viewing
import ./marks { TimeLink }
import ./suggested { Dismissals, Suggestions }
import ./words

table verdict_title(verdict: Verdict) -> Str {
  :supported    => "Supported"
  :mixed        => "Mixed evidence"
  :possible     => "Possible"
  :contradicted => "Doesn't fit"
}

fn restart_at(theory: Theory, from: Moment) {
  moved = Theory { ..theory, from }
  desk.suppose(moved)
  desk.forget(theory)
  viewing.show_theory(moved)
}

pub view Trials() {
  has_more_below = not desk.suggested.is_empty() or not desk.dismissed.is_empty()

  if desk.inquiry.theories.is_empty() and has_more_below {
    <p class="hint">
      "To test a theory of your own, drag a parcel into another bag in the outline."
    </p>
  } else if desk.inquiry.theories.is_empty() {
    <div class="empty">
      <Icon name={icons.flask_conical}/>
      <p>
        "Think that a parcel went into the wrong bag? Drag it there in the outline, and every later scan is checked against that. Your scans stay as they are."
      </p>
      if desk.is_sample {
        <p>"In the sample, BAG-14 has one parcel too many. Could that be P-103?"</p>
      }
    </div>
  }
  for trial in desk.tried
      key "{trial.theory.item.name} {trial.theory.container.name} {trial.theory.from}" {
    <TrialCard trial={trial}/>
  }
  for index, theory in desk.set_aside key index { <SetAside theory={theory}/> }
  <Suggestions/>
  <Dismissals/>
}

view SetAside(theory: Theory) {
  <article class="set-aside">
    <h4>{words.title(theory)}</h4>
    <p class="hint">
      "This isn't tested, since the scans no longer have both of these by {words.when(theory.from)}, or their date has changed."
    </p>
    <footer><DiscardButton theory={theory}/></footer>
  </article>
}

view DiscardButton(theory: Theory) {
  <button
    class="small ghost"
    aria-label="Discard {words.title(theory)}"
    on.click={desk.forget(copy theory)}
  >
    "Discard"
  </button>
}

view TrialCard(trial: Trial) {
  live theory = trial.theory
  live title = words.title(@theory)
  live is_shown = viewing.theory == @theory

  <article
    class="trial"
    class.shown={@is_shown}
    id={if @is_shown { "shown-theory" } else { none }}
    tabindex="-1"
  >
    <header>
      <h4>{@title}</h4>
      <span class="hint">"from " <TimeLink time={@theory.from}/></span>
      <span class="tag verdict" data-verdict={trial.verdict().name}>
        {verdict_title(trial.verdict())}
      </span>
    </header>
    <Findings trial={trial}/>
    if trial.destination is some(scan) and trial.verdict() != :contradicted {
      <p class="destination">
        "If so, it's assumed to have reached "
        <b>{scan.place else "a place that wasn't recorded"}</b> "."
      </p>
    }
    if trial.first_chance is some(chance) {
      <div class="chance">
        <p class="hint">"They were first in the same place at {words.when(chance)}."</p>
        <button class="small" on.click={restart_at(copy @theory, chance)}>
          "Test from {words.when(chance)}"
        </button>
      </div>
    }
    <footer>
      if not @is_shown {
        <button
          class="small ghost"
          aria-label="Show {@title} in the outline"
          on.click={viewing.show_theory(@theory)}
        >
          "Show in the outline"
        </button>
      }
      <DiscardButton theory={@theory}/>
    </footer>
  </article>
}

view Findings(trial: Trial) {
  live (item, container) = (trial.theory.item.name, trial.theory.container.name)

  <ul class="bare findings">
    if trial.apart is some((here, there)) {
      <li>
        <BearingIcon bearing={:against}/>
        <p>"At that moment {@item} was last placed at {here}, and {@container} at {there}."</p>
      </li>
    }
    for index, finding in trial.findings key index {
      <li>
        <BearingIcon bearing={finding.point.bearing()}/>
        <p>
          <TimeLink time={finding.scan.time}/>
          " {words.event(finding.scan)}{words.at_place(finding.scan)}. {meaning(finding, @item)}"
        </p>
      </li>
    }
    if trial.findings.is_empty() {
      <li><BearingIcon bearing={:neutral}/><p>"No later scan is for it or against it."</p></li>
    }
  </ul>
}

fn meaning(finding: Finding, item: Str) -> Text {
  match finding.point {
    :explains(:miscount(_, _)) => "{item} would explain one too many."
    :explains(_) => "Only the theory explains that."
    :fits_absence => "That fits {item} being somewhere else, but doesn't say where."
    :too_many(surplus, 0) =>
      "That's {surplus} too many, with no parcel missing, so it's neither for nor against."
    :too_many(surplus, missing) => "That's {surplus} too many, with only {missing.with_noun("parcel", "parcels")} missing, so it's neither for nor against."
    :clashes(mismatch) => "On this theory, {words.expectation(mismatch)}."
    :crowded(room, wanted, []) => "That has room for {room}, and your theories put {wanted} there."
    :crowded(room, wanted, unrecorded) => "With {words.names(unrecorded)} later unpacked but not recorded inside, that has room for {room}, and your theories put {wanted} there."
    :not_scanned_out => "That was the last thing out, and {item} wasn't scanned."
    :ends => "The theory ends there."
  }
}

view BearingIcon(bearing: Bearing) {
  <span class="bearing" data-bearing={bearing.name} role="img" aria-label={bearing.name}>
    match bearing {
      :supports => <Icon name={icons.circle_check}/>
      :neutral => <Icon name={icons.circle_minus}/>
      :against => <Icon name={icons.circle_x}/>
    }
  </span>
}
