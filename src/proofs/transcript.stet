part of transcript

spec fn is_transcript(a: Sheet, b: Sheet) -> Bool {
  a.rules.size == b.rules.size and every at in 0..a.rules.size {
    a.rules[at].styles == b.rules[at].styles
      and a.rules[at].selector == b.rules[at].selector
      and a.rules[at].declarations.size == b.rules[at].declarations.size
      and every slot in 0..a.rules[at].declarations.size {
        say_the_same(a, a.rules[at].declarations[slot], b, b.rules[at].declarations[slot])
      }
  }
}

pub proof fn looks_carry_over(original: Sheet, short: Sheet, kept: Sheet) {
  require have_same_header(original, short),
    have_same_values(original, short),
    look_the_same(short, kept)
  claim look_the_same(original, kept)

  prove every state: State {
    every style: Style {
      every property: Text {
        every value: Text {
          if meaning.is_allowed(original, state) {
            shows(original, style, state, property, value)
              == shows(short, style, state, property, value)
          }
        }
      }
    }
  }
}
