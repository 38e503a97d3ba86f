// Operations on selectors that only the slow twins and the tests need.
import ../selector { Selector, Term, bit }

pub fn minus(terms: Selector, term: Term) -> Selector {
  if term.is_on {
    Selector { ..terms, on: terms.on & ~bit(term.condition) }
  } else {
    Selector { ..terms, off: terms.off & ~bit(term.condition) }
  }
}

pub fn common_terms(a: Selector, b: Selector) -> Selector {
  Selector { on: a.on & b.on, off: a.off & b.off }
}

// This is true if the other has all of the first one's terms, so that the first matches wherever
// the other does.
pub fn covers(terms: Selector, other: Selector) -> Bool { common_terms(terms, other) == terms }
