// What a sentence or a row has, anywhere in it, that tells data from prose.
import ./hydrates { Solvation }
import ./sentences { Sentence }

pub data Clues {
  is_in_cell: Bool,
  is_spectrum: Bool,  // It has "m/z".
  has_label: Bool,
  has_percentage: Bool,
  has_broken_formula: Bool,
  says_analysis: Bool,  // It has a word such as "Anal."
  compares: Bool,       // It says both "calculated" and "found".
  solvation: Solvation,
}

pub fn Clues.of(sentence: Sentence) -> Clues {
  all = sentence.tokens[..]
  Clues {
    is_in_cell: sentence.is_in_cell,
    is_spectrum: all.any(token => token.kind is :mass_to_charge),
    has_label: all.any(token => token.kind is :label(_)),
    has_percentage: all.any(token => token.kind is :percentage(_)),
    has_broken_formula: all.any(token => token.kind is :broken_formula),
    says_analysis: all.any(token => token.kind is :analysis),
    compares: all.any(token => token.kind is :calculated | :requires)
      and all.any(token => token.kind is :found),
    solvation: sentence.solvation,
  }
}

pub fn Clues.has_ions(self) -> Bool { @is_spectrum or @has_label }
