// Reads a whole pasted text into scans. A line that can't be read is reported, and never guessed
// at. lines.stet reads each line, and this does all that depends on the others.
import time { Date }
import unicode
import ./items { Kind }
import ./lines { Reader, leading_date }
import ./misreadings
import ./scans { Scan }

pub data Problem { line: Int, message: Text }

// Why some scans may have been put on the wrong day.
pub type DayDoubt =
  // The text has no date, and its times look as if they run past midnight.
  | long_lull
  // The text has a date, but this scan is the first with none on it or above it, and got the first.
  | undated_scan(Scan)

pub data Reading {
  scans: List<Scan> = [],
  problems: List<Problem> = [],
  day_doubt: DayDoubt? = none,
  // The labels that a line such as "bag 7731" makes containers.
  declared_containers: List<Text> = [],
}

// The day that scans get if the text has no date at all.
pub const undated = Date { year: 1970, month: 1, day: 1 }

// Undated scans that are next in order of time, and further apart than this, get a warning.
const longest_lull = 12h

pub fn read_scans(text: Str) -> Reading {
  rows = without_run_on_copies(text).lines().map(lines.split_words)
  first_day = rows.filter_map(words => leading_date(words)).first() else undated
  var reader = Reader { day: first_day, kinds: declared_kinds(rows) }, reading = Reading {}
  restarts = copy_starts(rows)
  for index, words in rows {
    if restarts.has(index) { reader.day = first_day }
    line = index + 1
    scan = reader.read_line(line, words) catch problem {
      reading.problems.push(Problem { line, message: problem.message })
      continue
    }

    if scan is some(found) { reading.scans.push(found) }
  }

  reading.skip_labels_as_places(rows)
  reading.declared_containers = reader.kinds.keys().filter(label => reader.kinds[label] != :parcel)
  reading.day_doubt = day_doubt(rows, reading.scans)
  reading
}

// A label's kind may be given anywhere in the text. A note gives none, and is reported in its turn.
fn declared_kinds(rows: [List<Text>]) -> Map<Text, Kind> {
  var kinds = Map<Text, Kind>()
  for words in rows {
    declared = lines.declared_kind(words) catch _ { continue }
    kind = declared else continue
    for label in words[1..] { kinds[items.tidy_label(label)] = kind }
  }

  kinds
}

fn Reading.skip_labels_as_places(edit self, rows: [List<Text>]) {
  labels = Set.of(@scans.flat_map(scan => scan.labels()).map(item => item.name))
  for scan in replace(edit @scans, []) {
    misreadings.refuse_label_as_place(scan, rows[scan.line - 1], labels) catch problem {
      @problems.push(Problem { line: scan.line, message: problem.message })
      continue
    }

    @scans.push(scan)
  }

  @problems.sort_by(problem => problem.line)
}

fn day_doubt(rows: [List<Text>], found: [Scan]) -> DayDoubt? {
  if rows.find_where(words => leading_date(words) is not none) is some(first_dated) {
    return :undated_scan(try found.first_where(scan => scan.line <= first_dated))
  }

  times = found.map(scan => scan.time).sorted()
  for index in 1..times.size {
    if times[index] - times[index - 1] > longest_lull { return :long_lull }
  }

  none
}

// If text with no last line break is pasted again, the copy's first line runs on from the last
// line, where it would pass for part of a place. So just the first paste is read.
fn without_run_on_copies(text: Str) -> Str {
  bytes = unicode.split_suffix_where(text, it => it is '\n' | '\r').0.bytes
  text.first_bytes(copy_length(bytes) else return text)
}

// If the whole text is there several times over, this says where each copy begins. Its undated
// first lines would otherwise fall on the last day of the copy before, and pass for new scans.
fn copy_starts(rows: [List<Text>]) -> Set<Int> {
  var indexes = List<Int>()
  for index, words in rows {
    if not words.is_empty() { indexes.push(index) }
  }

  length = copy_length(indexes.map(index => rows[index])) else return Set()
  Set.of(indexes.chunks(length).map(chunk => chunk[0]))
}

// If the whole is nothing but several copies of its beginning, the length of the shortest such.
fn copy_length<T: Equal>(whole: [T]) -> Size? {
  for length in 1..=whole.size / 2 {
    if whole.size % length == 0 and whole[length..] == whole[..whole.size - length] {
      return length
    }
  }

  none
}
