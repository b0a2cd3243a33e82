// The inquiry that's open, and all that follows from it.
import storage
import ./rules/history { History }
import ./rules/inquiry { Inquiry }
import ./rules/items { Item }
import ./rules/reading
import ./sample

live saved = storage.slot("inquiry", sample.inquiry())

pub live log = @saved.value.log
pub live is_sample = @log == sample.inquiry().log
pub live pasted = reading.read_scans(@log)
pub live record = History.of(@pasted.scans)
pub live moments = @record.moments()
pub live missing = @saved.value.missing.map(name => Item { kind: :parcel, name })

pub live inquiry = @saved.value

pub fn open(other: Inquiry) { @saved.set(other) }

pub fn change_log(text: Str) { @saved.change(it => it.log = text) }
