// Splits a manuscript into the things that its mass lines are made of. Words that only link them,
// such as "for" and "at", are dropped. Any other prose becomes :other, which no line reaches
// across.
import scan { Scanner }
import ./blocks { Block }
import ./formula
import ./formula_tokens
import ./intensities
import ./labels
import ./mentions
import ./notation { digits, eat_any, is_in_word, is_inline_space }
import ./numbers
import ./percentages
import ./span { Span, is_onward, passed }
import ./tokens { Gap, Kind, Token, total_uses }
import ./vocabulary

// What has been dropped since the last token.
data Dropped {
  gap: Gap = :space,
  has_prose: Bool = false,
  has_stop: Bool = false,
  has_for: Bool = false,
  awaits_intensity: Bool = false,  // A bracket has just opened, right after a mass.
}

// The brackets that are open.
data Brackets {
  depth: Int = 0,
  square_depth: Int? = none,  // The depth inside "[calcd …]", which ends as a round bracket does.
}

fn Brackets.eat_square_calculation_end(self, edit input: Scanner) -> Bool {
  @square_depth == @depth and input.eat("]")
}

fn Brackets.count(edit self, piece: Str, after: Scanner) {
  if piece is "(" | "[" { @depth += 1 }
  if piece is ")" | "]" { @depth -= 1 }
  if piece == "[" and vocabulary.is_at_calculated(after) { @square_depth = @depth }
  if @square_depth is some(inside) and @depth < inside { @square_depth = none }
}

// The first token is the opener of a cell or a row, if there is one, and otherwise a block's.
pub fn tokenize(text: Str, take opener: Kind? = none) -> List<Token> {
  require opener is none | some(:cell(_) | :prose_row(_))

  // No byte is in two numbers, formulas or labels.
  claim every at: Int {
    total_uses(result, at) <= if 0 <= at < text.size { 1 } else { 0 }
  }

  var input = scan.new(text), dropped = Dropped {}, brackets = Brackets {}
  var block = blocks.read_start(edit input) else :paragraph
  var found: List<Token> = [Token.opener(opener else :block_start(block), 0)]
  while not input.is_at_end() {
    invariant input.text.size == text.size
    invariant every at: Int {
      total_uses(found, at) <= if 0 <= at < input.offset() { 1 } else { 0 }
    }

    start = input.offset()
    next: Kind? = if input.eat("\n") {
      if block.changes_at_line(edit input) { :block_start(block) } else { none }
    } else if brackets.eat_square_calculation_end(edit input) {
      :closing_bracket
    } else {
      read_kind(edit input, found[found.size - 1], edit dropped)
    }

    brackets.count(input.text_since(start), input)
    kind = next else continue
    is_stop = kind is :sentence_end
    is_word = kind is :other and vocabulary.is_prose_word(input.text_since(start))
    if is_kept(kind, is_word, found[found.size - 1], block) {
      found.push(Token {
        kind,
        start,
        rest: Span { start: input.offset(), end: text.size },
        gap: dropped.gap,
        follows_prose: dropped.has_prose,
        follows_stop: dropped.has_stop,
        is_word,
        depth: brackets.depth,
      })
    }

    dropped = Dropped { has_stop: is_stop }
  }

  found
}

// A run of prose keeps only its start and its first word, and a heading is all one sentence.
fn is_kept(kind: Kind, is_word: Bool, previous: Token, block: Block) -> Bool {
  match kind {
    :other => previous.kind is not :other or (is_word and not previous.is_word)
    :sentence_end => block is not :heading
    else => true
  }
}

// Reads one stretch of a manuscript as if there were nothing around it.
pub fn tokenize_part(text: Str, part: Span, take opener: Kind? = none) -> List<Token> {
  require opener is none | some(:cell(_) | :prose_row(_))
  claim every at: Int { total_uses(result, at) <= part.uses(at) }

  var found = tokenize(part.of(text), opener)
  if part.start == 0 { return found }

  spec unshifted = found
  for done, edit token in found {
    invariant every at: Int {
      total_uses(found[..done], at) <= total_uses(unshifted[..done], at - part.start)
    }

    token.start += part.start
    token.rest = token.rest.shifted(part.start)
    token.kind.place_in(part)
  }

  found
}

// Consumes at least one character. Returns none for what's dropped.
fn read_kind(edit input: Scanner, previous: Token, edit dropped: Dropped) -> Kind? {
  claim is_onward(old input, input)
  claim if result is some(item) {
    every at: Int { item.uses(at) <= passed(old input, input, at) }
  }

  if not input.eat_chars_while(is_inline_space).is_empty() { return none }
  if replace(edit dropped.awaits_intensity, false) and intensities.skip_leading(edit input) {
    return none
  }

  if vocabulary.eat_mass_to_charge(edit input) { return :mass_to_charge }
  if vocabulary.eat_molecular_formula(edit input) { return :molecular_formula }
  if eat_any(edit input, ["e.g.", "i.e."]) { return :other }
  is_molarity = previous.kind is :number(number) and number.text.skip(0, digits) == 1
  if labels.read(edit input, is_molarity) is some(label) { return :label(label) }
  if percentages.read(edit input, previous) is some(found) { return :percentage(found) }
  if percentages.read_reversed(edit input) is some(found) { return :percentage(found) }
  if formula_tokens.read(edit input, previous, dropped.gap, dropped.has_for) is some(kind) {
    return kind
  }

  if previous.kind is :number(_) | :label(_) and intensities.skip_bracketed(edit input) {
    return none
  }

  if mentions.read(edit input, context(previous, dropped)) is some(mention) {
    return :mention(mention)
  }

  if numbers.read_in_prose(edit input, is_percentage: false) is some(number) {
    if not numbers.has_unit(number, input) and not mentions.is_at_name_end(input) {
      return :number(number)
    }

    _ = input.eat_chars_while(is_in_word)
    return :other
  }

  spelled = input.eat_chars_while(is_in_word)
  word = spelled.lower_ascii()
  if word.is_empty() { return read_punctuation(edit input, previous, edit dropped) }
  vocabulary.skip_abbreviation_end(edit input, word)
  if word == "for" { dropped.has_for = true }
  if vocabulary.notation_words.has(word) and spelled != "U" { return none }
  if word == "analysis" and previous.kind is :analysis { return none }
  if not vocabulary.linking_words.has(word) {
    // With a hyphen, as in H-2, a symbol begins a position.
    is_element = spelled.size <= 2 and input.peek() != '-' and formula.is_symbol(spelled)
    return if is_element { :element(spelled) } else { vocabulary.keyword(word) }
  }

  if word == "and" { dropped.gap = :comma }
  dropped.has_prose = true
  none
}

fn context(previous: Token, dropped: Dropped) -> mentions.Context {
  if dropped.has_prose { return :prose }
  match previous.kind {
    :formula(given) => :formula(given.atoms)
    :percentage(_) => :percentage
    :mention(_) => :mention
    else => :prose
  }
}

fn read_punctuation(edit input: Scanner, previous: Token, edit dropped: Dropped) -> Kind? {
  claim is_onward(old input, input)
  claim if result is some(item) {
    every at: Int { item.uses(at) <= passed(old input, input, at) }
  }

  // One mark at a time, since the next may begin a bold number.
  if notation.eat_emphasis_mark(edit input) or input.eat("(%)") { return none }

  // Passing all of "(MeOH)(…)" at once saves reading the rest of it again from each bracket.
  if not is_bracketed_keyword(input) and formula.read(edit input) is not none { return :other }
  match try input.next() {
    '=' => {}
    ',' | ':' => dropped.gap = :comma
    ';' => (dropped.gap, dropped.has_stop) = (:comma, true)
    '(' | '[' if follows_mass(previous, dropped) and intensities.is_at_leading(input) => {
      (dropped.gap, dropped.awaits_intensity) = (:opening_bracket, true)
    }
    '(' => dropped.gap = :opening_bracket
    '[' if vocabulary.is_at_calculated(input) or vocabulary.is_at_found(input) =>
      dropped.gap = :opening_bracket
    ')' => {
      // Brackets around one label or formula don't end anything.
      is_enclosed = previous.gap is :opening_bracket
        and previous.kind is :label(_) | :formula(_) | :mass_to_charge
      if not is_enclosed { return :closing_bracket }
    }
    '/' if previous.kind is :calculated | :found => return :slash
    '.' | '?' | '!' => return :sentence_end
    else => return :other
  }

  none
}

// The letters of "(FOUND)" are all elements.
fn is_bracketed_keyword(input: Scanner) -> Bool {
  var ahead = copy input
  ahead.eat("(") and vocabulary.is_at_found(ahead)
}

// A number of one digit is no mass.
fn follows_mass(previous: Token, dropped: Dropped) -> Bool {
  previous.kind is :number(number)
    and number.text.skip(0, digits) >= 2
    and dropped.gap is :space
    and not dropped.has_prose
}
