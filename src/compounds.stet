// The compositions that a manuscript declares.
import ./atoms { Atoms }
import ./findings { Flag, Unchecked }
import ./formula
import ./sentences { Subject }
import ./tokens { Token }

// A composition is none if one of its declarations was unreadable, or two of them disagree.
pub type Compounds { by_name: Map<Text, Atoms?>, pub readonly flags: List<Flag> }

// Returns what the token declares this compound to be, which may be unreadable.
spec fn declaration_of(name: Text, token: Token) -> (Atoms?)? {
  :mention(mention) = token.kind else return none
  :declaration(composition) = mention.role else return none
  if mention.names.first() == name { some(composition) } else { none }
}

spec fn Compounds.agrees_with(self, all: [Token]) -> Bool {
  (every name, _ in @by_name {
    any token in all { declaration_of(name, token) is not none }
  })
    and every token in all {
      every name: Text {
        if declaration_of(name, token) is some(declared) {
          @by_name.get(name) is some(known) and (known is none or known == declared)
        }
      }
    }
}

pub fn declared_in(all: [Token]) -> Compounds {
  // A compound has a composition only if it's declared, and all its declarations give that one.
  claim result.agrees_with(all)

  var compounds = Compounds { by_name: Map(), flags: [] }
  for done, token in all {
    invariant compounds.agrees_with(all[..done])

    :mention(mention) = token.kind else continue
    :declaration(composition) = mention.role else continue
    compounds.declare(mention.names[0], composition, token.start)
  }

  compounds
}

fn Compounds.declare(edit self, name: Str, composition: Atoms?, at: Size) {
  edit known = @by_name.get_or_insert(name, composition)
  declared = composition else {
    known = none
    return @flags.push(Flag { at, message: "compound {name} isn't declared as one plain formula" })
  }

  if known is some(earlier) and earlier != declared {
    both = "{formula.write(earlier)} and {formula.write(declared)}"
    @flags.push(Flag { at, message: "compound {name} is declared as both {both}" })
    known = none
  }
}

pub fn Compounds.composition(self, subject: Subject) -> Atoms {
  // Nothing is worked out for a sentence unless it's about exactly one compound.
  claim if succeeds {
    subject is :one(named) and @by_name.get(named) is some(some(own)) and identical(result, own)
  }

  match subject {
    :unnamed => fail Unchecked { reason: "no compound is named in its paragraph or heading" }
    :several(first, second) => fail either_of(first, second)
    :one(name) => {
      known = @by_name.get(name) else fail Unchecked { reason: "compound {name} isn't declared" }
      known else fail Unchecked { reason: "the declaration of compound {name} is in doubt" }
    }
  }
}

pub fn either_of(first: Str, second: Str) -> Unchecked {
  Unchecked {
    reason: "it could be about compound {first} or {second}, so add <!-- compound N --> to it",
  }
}
