// Prints selectors four conditions at a time, since a report can have millions of them.
import ./printer
import ./selector { Selector }
import ./sheet { Sheet }

const joint = " and "

// For each four conditions, the text of every choice of their terms, with a joint after each term.
pub type Phrases { by_group: List<List<Text>> }

pub fn Phrases.new(sheet: Sheet) -> Phrases {
  by_group = sheet.conditions.chunks(4).map(names => List.filled_by(256, terms => {
    var text = ""
    for at, name in names {
      if (terms >> at) & 1 == 1 { text.add("{name}{joint}") }
      if (terms >> (at + 4)) & 1 == 1 { text.add("not {name}{joint}") }
    }

    text
  }))

  Phrases { by_group }
}

pub fn Phrases.add_to(self, edit text: Text, terms: Selector) {
  if terms == Selector {} { return }
  var on = terms.on, off = terms.off
  for phrases in @by_group {
    text.add(phrases[(on & 15) | ((off & 15) << 4)])
    on >>= 4
    off >>= 4
  }

  text.truncate(text.size - joint.size)
}

test "a selector reads as the printer writes it" (on: u8, off: u8) {
  sheet = Sheet { conditions: List.filled_by(7, i => "c{i}") }
  terms = Selector { on: on % 128, off: off % 128 }
  var text = ""
  Phrases.new(sheet).add_to(edit text, terms)
  expect text == printer.selector_text(sheet, terms)
}
