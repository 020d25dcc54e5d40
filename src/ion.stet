// Ion labels, such as [2M + Na - H2O]+, and what they do to a compound.
import scan { Scanner }
import ./atoms { Atoms }
import ./formula
import ./notation { Charge, attempt, eat_any, is_inline_space, skip_spaces }
import ./span { is_onward }

// A group that was added so many times, or lost if `times` is negative.
pub data Change { times: Int, group: Atoms }

pub data Ion { molecules: Int, changes: List<Change>, charge: Charge }

// The label takes away more of this element than there is.
pub data Shortage { symbol: Text }

pub spec fn Ion.stated_count(self, compound: Atoms, symbol: Text) -> Int {
  @molecules * compound.count(symbol)
    + @changes.sum(change => change.times * change.group.count(symbol))
}

pub fn Ion.atoms(self, compound: Atoms) -> Atoms {
  // The ion has exactly the atoms that its label says, and never fewer than none.
  claim if succeeds {
    every symbol: Text { result.count(symbol) == @stated_count(compound, symbol) }
  }

  claim if succeeds {
    every symbol: Text { result.count(symbol) >= 0 }
  }

  // A label that's possible is never called impossible.
  claim if fails Shortage(_) {
    any symbol: Text { @stated_count(compound, symbol) < 0 }
  }

  var total = Atoms().plus(@molecules, compound)
  for at, change in @changes {
    invariant every symbol: Text {
      total.count(symbol)
        == @molecules * compound.count(symbol)
          + @changes[..at].sum(done => done.times * done.group.count(symbol))
    }

    total = total.plus(change.times, change.group)
  }

  for symbol, count in total.counts {
    prove count == @stated_count(compound, symbol)
    if count < 0 { fail Shortage { symbol } }
  }

  total
}

// Reads the label that comes next. If there's none, the input stays where it was. The inner value
// is none for a label whose ion would be a guess.
pub fn read(edit input: Scanner) -> (Ion?)? {
  claim is_onward(old input, input)

  attempt(edit input, (edit ahead) => {
    bracket = try formula.read_opening(edit ahead)
    skip_spaces(edit ahead)
    molecules = notation.read_plain(edit ahead) else 1
    if not ahead.eat("M") { return none }
    skip_spaces(edit ahead)

    var changes = List<Change>(), adds_only_acids = true
    while not ahead.eat(bracket.close) {
      adds_only_acids = adds_only_acids and adds_short_acid(ahead)
      changes.push(try read_change(edit ahead))
    }

    charge = try notation.read_charge(edit ahead)
    is_guess = charge < 0 and adds_only_acids and not changes.is_empty()
    some(if is_guess { none } else { some(Ion { molecules, changes, charge }) })
  })
}

// In [M+FA]-, such a name may stand for the acid's anion.
fn adds_short_acid(input: Scanner) -> Bool {
  var ahead = copy input
  read_times(edit ahead) is some(times)
    and times > 0
    and formula.read_alone(edit ahead, ["Ac", "FA", "TFA"]) is not none
}

fn read_change(edit input: Scanner) -> Change? {
  claim is_onward(old input, input)

  times = try read_times(edit input)
  group = try formula.read_molecule(edit input)
  skip_spaces(edit input)
  Change { times, group }
}

// Reads the "− 2" of "− 2H2O".
fn read_times(edit input: Scanner) -> Int? {
  claim is_onward(old input, input)

  sign = try notation.read_sign(edit input)
  skip_spaces(edit input)
  times = notation.read_plain(edit input) else 1
  skip_spaces(edit input)
  sign * times
}

// Passes what names an ion in a way that isn't read, such as M+, MH+, M − CH3 or the end of [M].+.
pub fn skip_informal(edit input: Scanner) -> Bool {
  claim is_onward(old input, input)

  var ahead = copy input
  if not ahead.eat("M") { return false }
  _ = eat_any(edit ahead, ["H", "Na", "K", "NH4"])
  _ = notation.eat_emphasis(edit ahead)
  is_ion = skip_change(edit ahead) or skip_informal_charge(edit ahead)
  if is_ion { input = ahead }
  is_ion
}

fn skip_change(edit input: Scanner) -> Bool {
  claim is_onward(old input, input)

  var ahead = copy input
  _ = ahead.eat_chars_while(is_inline_space)
  is_there = read_change(edit ahead) is not none
  if is_there { input = ahead }
  is_there
}

// With no bracket, a minus may be a hyphen or an exponent's, as in M-1 cm-1.
fn skip_informal_charge(edit input: Scanner) -> Bool {
  claim is_onward(old input, input)

  is_bracketed = eat_any(edit input, ["]", `\]`])
  if is_bracketed { _ = input.eat_chars_while(is_inline_space) }
  _ = eat_any(edit input, ["<sup>", "^\{", "^"])
  _ = input.eat(".") or notation.eat_dot(edit input)
  notation.read_sign(edit input) is some(sign) and (is_bracketed or sign == 1)
}

// Parses text that is one label and nothing else.
pub fn parse(text: Str) -> Ion? {
  var input = scan.new(text)
  found = try read(edit input)
  if input.is_at_end() { found } else { none }
}

const closing_brackets = ascii_set("])}")

// Returns a label's charge as the author spelled it.
pub fn charge_text(label: Str) -> Str {
  bracket = label.bytes.find_last_where(byte => closing_brackets.has(byte))
    else panic("a label has brackets")
  label[bracket + 1..]
}
