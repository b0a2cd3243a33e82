// The words that mean something in a line of scans, whatever their case.

pub type Verb = pack | unpack | see | count | empty

const linking_words: List<Text> = ["in", "into", "on", "onto", "to", "from", "off", "at"]

pub table verb_named(word: Str) -> Verb? {
  "pack" or "packed" or "load" or "loaded" => :pack
  "unpack" or "unpacked" or "unload" or "unloaded" => :unpack
  "seen" or "scan" or "scanned" or "location" or "arrived" => :see
  "count" or "counted"                     => :count
  "empty" or "emptied"                     => :empty
  else                                     => none
}

pub fn has_verb(words: [Text]) -> Bool {
  words.any(word => verb_named(word.lower_ascii()) is not none)
}

pub fn has_digit(word: Str) -> Bool { word.bytes.any(byte => byte.is_digit()) }

pub fn is_at(word: Str) -> Bool { word.lower_ascii() == "at" }

pub fn is_linking(word: Str) -> Bool { linking_words.has(word.lower_ascii()) }
