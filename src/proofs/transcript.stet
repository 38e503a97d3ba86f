part of transcript

spec fn is_transcript(a: Sheet, b: Sheet) -> Bool {
  a.rules.size == b.rules.size and every at in 0..a.rules.size {
    a.rules[at].styles == b.rules[at].styles
      and a.rules[at].selector == b.rules[at].selector
      and a.rules[at].declarations.size == b.rules[at].declarations.size
      and every slot in 0..a.rules[at].declarations.size {
        say_the_same(a, a.rules[at].declarations[slot], b, b.rules[at].declarations[slot])
      }
  }
}

proof fn transcripts_look_the_same(a: Sheet, b: Sheet) {
  require a.styles == b.styles, a.conditions == b.conditions, a.constraints == b.constraints
  require is_transcript(a, b), has_no_repeat(a.properties), has_no_repeat(b.properties)
  claim look_the_same(a, b)

  prove is_transcript(b, a)
  prove every state: State {
    every style: Style {
      every property: Text {
        every value: Text {
          shows(a, style, state, property, value) == shows(b, style, state, property, value)
        }
      }
    }
  } by {
    transcript_shows(a, b, style, state, property, value)
    transcript_shows(b, a, style, state, property, value)
  }
}

proof fn transcript_shows(
  a: Sheet,
  b: Sheet,
  style: Style,
  state: State,
  property: Text,
  value: Text,
) {
  require is_transcript(a, b), has_no_repeat(a.properties), has_no_repeat(b.properties)
  claim if shows(a, style, state, property, value) { shows(b, style, state, property, value) }

  prove every p in 0..a.properties.size {
    every rule in 0..a.rules.size {
      every slot in 0..a.rules[rule].declarations.size {
        if wins(a, style, p, state, rule, slot) {
          meaning.has_value(
            b,
            style,
            b.rules[rule].declarations[slot].property,
            state,
            b.rules[rule].declarations[slot].value,
          )
        }
      }
    }
  } by {
    transcript_wins(a, b, style, p, state, rule, slot)
  }
}

proof fn transcript_wins(
  a: Sheet,
  b: Sheet,
  style: Style,
  p: Int,
  state: State,
  rule: Int,
  slot: Int,
) {
  require is_transcript(a, b), has_no_repeat(a.properties), has_no_repeat(b.properties)
  require wins(a, style, p, state, rule, slot)
  claim wins(b, style, b.rules[rule].declarations[slot].property, state, rule, slot)

  q = b.rules[rule].declarations[slot].property
  prove every r in 0..b.rules.size {
    every s in 0..b.rules[r].declarations.size {
      declares(b, style, q, r, s) == declares(a, style, p, r, s)
    }
  }

  prove every r in 0..b.rules.size {
    every s in 0..b.rules[r].declarations.size {
      outranks(b, r, s, rule, slot) == outranks(a, r, s, rule, slot)
    }
  }
}

pub proof fn looks_carry_over(original: Sheet, short: Sheet, kept: Sheet) {
  require have_same_header(original, short),
    have_same_values(original, short),
    look_the_same(short, kept)
  claim look_the_same(original, kept)

  prove every state: State {
    meaning.is_allowed(original, state) == meaning.is_allowed(short, state)
  }

  prove every state: State {
    every style: Style {
      every property: Text {
        every value: Text {
          if meaning.is_allowed(original, state) {
            shows(original, style, state, property, value)
              == shows(short, style, state, property, value)
          }
        }
      }
    }
  } by {
    prove every p in 0..short.properties.size {
      every v in 0..short.values.size {
        meaning.has_value(original, style, p, state, v)
          == meaning.has_value(short, style, p, state, v)
      }
    } by {
      prove meaning.agree_on(original, short, style, p)
    }
  }
}
