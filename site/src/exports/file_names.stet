import unicode

// Keeps the letters of any alphabet, and turns spaces and punctuation into hyphens.
pub fn file_name(title: Str, extension: Str) -> Text {
  var plain = ""
  for c in unicode.lower(title).chars {
    plain.push_char(if c is 'a'..='z' | '0'..='9' or Int(c) > 127 { c } else { ' ' })
  }

  stem = plain.words().list().join("-")
  "{if stem.is_empty() { "study" } else { stem.first_bytes(120) }}.{extension}"
}

expect file_name("Río Imaginario kirá / quirá", "svg") == "río-imaginario-kirá-quirá.svg"
expect file_name("../", "csv") == "study.csv"
