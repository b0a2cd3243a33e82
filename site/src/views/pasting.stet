// Getting scans into the page: pasting them, opening a file, and correcting them.
import icons { Icon }
import router
import time
import uploads
import extra/code_view
import widgets/dialog
import widgets/toasts
import ../desk
import ../rules/inquiry { Inquiry }
import ../rules/reading { DayDoubt, Problem }
import ../sample
import ../viewing
import ./missing { ContainerWarnings }

const most_problems_listed = 20

const example_lines = """
  2027-01-08
  06:05 pack P-1 into BAG-1 at Leeds
  06:40 pack BAG-1 into TRUCK-7
  09:30 seen TRUCK-7 at Derby
  09:40 unpack BAG-1 from TRUCK-7
  09:45 count BAG-1 1
  09:50 empty TRUCK-7
  """

// A new inquiry begins with nothing, and an edit keeps what the clerk has noted about this one.
type Purpose = new_inquiry | edit_scans

var purpose: Purpose? = none

action replace_inquiry(next: Inquiry, notice: Text) {
  overlap if running

  previous = copy desk.inquiry
  open(next)
  if not await toasts.show_with_button(notice, "Undo") { return }
  if desk.inquiry == next
      or await dialog.confirm(
        "Go back to the earlier inquiry?",
        detail: "What's been entered since will go.",
        accept: "Go back",
        is_destructive: true,
      ) {
    open(previous)
  }
}

fn open(inquiry: Inquiry) {
  desk.open(inquiry)
  viewing.start_over()
}

action load_sample() {
  skip if running

  if not desk.has_own_work
      or await dialog.confirm(
        "Replace your inquiry with the sample?",
        detail: "Your scans, missing parcels and theories will go.",
        accept: "Replace it",
        is_destructive: true,
      ) {
    replace_inquiry(sample.inquiry(), "Loaded the sample.")
  }
}

pub view ScanButtons() {
  live skipped = desk.pasted.problems.size

  <div class="buttons">
    if @skipped > 0 {
      <button class="ghost skipped" on.click={@purpose = :edit_scans}>
        <Icon name={icons.triangle_alert}/>
        "{@skipped.with_noun("line", "lines")} skipped"
      </button>
    }
    if desk.is_sample {
      <span class="badge">"Sample data"</span>
    } else {
      <button class="ghost" on.click={load_sample()}>"Load the sample"</button>
    }
    <button on.click={@purpose = :edit_scans}>"Edit scans"</button>
    <button class="primary" on.click={@purpose = :new_inquiry}>
      <Icon name={icons.clipboard_paste}/>
      "Paste new scans"
    </button>
  </div>
}

pub view NoScans() {
  <main class="panel empty">
    <Icon name={icons.scan_barcode}/>
    <h2>"There are no scans yet"</h2>
    <p>"Paste your packing, unpacking and location scans, or load the sample to look around."</p>
    <ContainerWarnings/>
  </main>
}

pub view DayWarning(doubt: DayDoubt?) {
  text = explain(doubt else return)

  <p class="alert warning day-doubt" role="status"><Icon name={icons.triangle_alert}/>{text}</p>
}

fn explain(doubt: DayDoubt) -> Text {
  match doubt {
    :long_lull => "These scans have no date and a gap of over 12 hours. All are taken as one day, so overnight scans need dates."
    :undated_scan(scan) => {
      date = time.date(scan.time)
      day = "{date.day} {time.month_names[date.month - 1]} {date.year}"
      "Line {scan.line} has no date and is taken to be on {day}. If that's wrong, put its date above it."
    }
  }
}

pub view ScanEditor() {
  if @purpose is some(chosen) { <Editor is_new={chosen == :new_inquiry}/> }
}

view Editor(is_new: Bool) {
  var original = if is_new { "" } else { desk.log }
  var draft = @original
  live found = reading.read_scans(@draft)
  live title = if is_new { "Paste new scans" } else { "Edit scans" }

  task guard_draft {
    run while @draft != @original

    await router.ask_before_leaving("Discard these changes?")
  }

  action close() {
    skip if running

    if @draft == @original
        or await dialog.confirm(
          "Discard these changes?",
          accept: "Discard",
          decline: "Keep editing",
          is_destructive: true,
        ) {
      @purpose = none
    }
  }

  action add_file(file: File) {
    queue if running

    text =
      await Files.read_text(file) else return toasts.show("That file isn't text.", kind: :error)
    @draft = if @draft.is_blank() { text } else { "{@draft}\n{text}" }
  }

  action save() {
    skip if running

    if is_new {
      replace_inquiry(Inquiry { log: @draft }, "Started a new inquiry.")
    } else if desk.log == @original
        or await dialog.confirm(
          "The scans have changed since you began this edit.",
          detail: "That may have been in another tab. Saving will replace them with what's here.",
          accept: "Replace them",
          decline: "Keep editing",
          is_destructive: true,
        ) {
      desk.change_log(@draft)
    } else {
      return
    }

    @purpose = none
  }

  <dialog.AlertDialog class="editor" aria-label={@title} on.close={close()}>
    <h2>{@title}</h2>
    if is_new and desk.has_own_work {
      <p>"This replaces the inquiry that's open. To add scans to that one, use Edit scans."</p>
    }
    <div class="halves">
      <uploads.DropZone class="field" on.files={for file in value { add_file(file) }}>
        <code_view.CodeField
          aria-label="Scans"
          placeholder="Paste scans here, one to a line, or drop a file."
          autofocus
          value={edit @draft}
          marks={marks_for(@found.problems, @draft)}
        />
        <DayWarning doubt={@found.day_doubt}/>
        <Problems problems={@found.problems}/>
      </uploads.DropZone>
      <FormatHelp/>
    </div>
    <footer>
      <uploads.FileButton on.files={for file in value { add_file(file) }}>
        "Add a file"
      </uploads.FileButton>
      <p class="tally" role="status">{tally(@found)}</p>
      <button on.click={close()}>"Cancel"</button>
      <button class="primary" disabled={is_new and @found.scans.is_empty()} on.click={save()}>
        if is_new { "Start a new inquiry" } else { "Save" }
      </button>
    </footer>
  </dialog.AlertDialog>
}

fn tally(found: reading.Reading) -> Text {
  scans = "{found.scans.size.with_noun("scan", "scans")} read"
  if found.problems.is_empty() { return scans }
  "{scans}, and {found.problems.size.with_noun("line", "lines")} will be skipped"
}

fn marks_for(problems: [Problem], text: Str) -> List<code_view.Mark> {
  lines = text.lines()
  problems.map(problem => code_view.Mark {
    line: problem.line,
    start: 0,
    end: lines[problem.line - 1].size,
  })
}

view Problems(problems: [Problem]) {
  if problems.is_empty() { return }
  <ul class="problems" aria-label="Lines that can't be read" tabindex="0">
    for problem in problems[..min(problems.size, most_problems_listed)] key problem.line {
      <li><b>"Line {problem.line}: "</b>{problem.message}</li>
    }
  </ul>
}

view FormatHelp() {
  <aside>
    <pre>{example_lines}</pre>
    <ul>
      <li>
        "Spaces, commas or tabs can separate the words, and “into”, “from” and “at” are optional."
      </li>
      <li>
        "Lines can be in any order. A time belongs to the last date above it, so give a date when the day changes, and date the first day too."
      </li>
      <li>
        "When scans have the same time, a thing is unpacked from its container before it's packed into a different one, and before that container is found empty. Other ties keep their pasted order."
      </li>
      <li>
        "Containers' labels begin with BAG, CAGE, TRUCK, SACK, TOTE, PALLET or VAN. For others, add a line such as "
        <code>"bag 7731 7732"</code> "."
      </li>
      <li>
        <code>"count"</code>
        " and "
        <code>"empty"</code>
        " are optional checks of what's directly inside. They make theories easier to test."
      </li>
    </ul>
    <p>"Scans stay in this browser."</p>
  </aside>
}
