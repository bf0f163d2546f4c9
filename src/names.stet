// When two names look the same, or one looks blank.
import unicode

const zero_width = ["\u{200b}", "\u{2060}", "\u{feff}"]

// Returns the name without its case or zero-width spaces, and with one space between its words.
pub fn appearance(name: Str) -> Text {
  var visible: Text = name
  for mark in zero_width { visible = visible.replace(mark, "") }
  unicode.name_key(unicode.words(visible).join(" "))
}
