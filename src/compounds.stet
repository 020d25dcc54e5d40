// The compositions that a manuscript declares.
import ./atoms { Atoms }
import ./findings { Flag, Unchecked }
import ./formula
import ./sentences { Subject }
import ./tokens { Token }

// A composition is none if one of its declarations was unreadable, or two of them disagree.
pub type Compounds { by_name: Map<Text, Atoms?>, pub readonly flags: List<Flag> }

pub fn declared_in(all: [Token]) -> Compounds {
  var compounds = Compounds { by_name: Map(), flags: [] }
  for token in all {
    :mention(mention) = token.kind else continue
    :declaration(composition) = mention.role else continue
    compounds.declare(mention.names[0], composition, token.start)
  }

  compounds
}

fn Compounds.declare(edit self, name: Str, composition: Atoms?, at: Size) {
  edit known = @by_name.get_or_insert(name, composition)
  declared = composition else {
    known = none
    return @flags.push(Flag { at, message: "compound {name} isn't declared as one plain formula" })
  }

  if known is some(earlier) and earlier != declared {
    both = "{formula.write(earlier)} and {formula.write(declared)}"
    @flags.push(Flag { at, message: "compound {name} is declared as both {both}" })
    known = none
  }
}

pub fn Compounds.composition(self, subject: Subject) -> Atoms {
  // Nothing is worked out for a sentence unless it's about exactly one compound.
  claim if succeeds { subject is :one(_) }

  match subject {
    :unnamed => fail Unchecked { reason: "no compound is named in its paragraph or heading" }
    :several(first, second) => fail Unchecked {
      reason: "it could be about compound {first} or {second}, so add <!-- compound N --> to it",
    }
    :one(name) => {
      known = @by_name.get(name) else fail Unchecked { reason: "compound {name} isn't declared" }
      known else fail Unchecked { reason: "the declaration of compound {name} is in doubt" }
    }
  }
}
