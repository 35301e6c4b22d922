// The shape of a line: where its phrases lie, what they're made of, and the words that it uses.
import unicode
import ./printout { Line, is_letter }

// A code mixes letters and digits, and a rule is a run of marks such as ---- or ***.
pub type Texture = number | letters | code | rule

// Numbers line up by their last digit, whatever sign follows it, and `digits_end` is just past
// that.
pub data Word { start: Int, end: Int, digits_end: Int, texture: Texture }

// A run of words with single spaces between them, such as HEX BOLT or 25.00.
pub type Phrase = List<Word>

pub type Shape {
  pub readonly indent: Int,
  pub readonly phrases: List<Phrase>,
  // What stays the same from page to page, and from month to month.
  pub readonly wording: List<Text>,
  // A line with no plain words, such as a rule or "- 2 -", has its marks for its wording.
  pub readonly is_wordless: Bool,
}

const total_words: List<Text> = ["TOTAL", "TOTALS", "SUBTOTAL", "SUBTOTALS"]

const calendar_words = Set.of(
  (
    "JANUARY FEBRUARY MARCH APRIL MAY JUNE JULY AUGUST SEPTEMBER OCTOBER NOVEMBER DECEMBER "
      + "MONDAY TUESDAY WEDNESDAY THURSDAY FRIDAY SATURDAY SUNDAY SEPT TUES WEDS THUR THURS AM PM"
  ).split_text(" ").flat_map(name => [name.text(), name.first_bytes(3).text()])
)

pub fn is_calendar_word(word: Str) -> Bool { calendar_words.has(word) }

pub fn Shape.new(line: Line) -> Shape {
  words = words_of(line)
  plain = plain_words(line, words)
  Shape {
    indent: words.first()?.start else 0,
    phrases: phrases_of(words),
    is_wordless: plain.is_empty(),
    wording: if plain.is_empty() { words.map(word => symbol_for(line, word)) } else { plain },
  }
}

pub fn words_of(line: Line) -> List<Word> {
  var words = List<Word>(), start = 0
  for end in 0..=line.chars.size {
    if line.at(end) != ' ' { continue }
    if end > start { words.push(word_between(line, start, end)) }
    start = end + 1
  }

  words
}

fn word_between(line: Line, start: Int, end: Int) -> Word {
  var letters = 0, digits_end = start
  for at in start..end {
    if line.chars[at].is_digit() { digits_end = at + 1 }
    if is_letter(line.chars[at]) { letters += 1 }
  }

  is_credit = letters == 2 and line.at(digits_end) == 'C' and line.at(digits_end + 1) == 'R'
  texture: Texture = if digits_end > start {
    if letters == 0 or is_credit { :number } else { :code }
  } else {
    if letters == 0 and end - start > 1 { :rule } else { :letters }
  }

  Word { start, end, digits_end, texture }
}

pub fn phrases_in(line: Line) -> List<Phrase> { phrases_of(words_of(line)) }

pub fn phrases_of(words: [Word]) -> List<Phrase> {
  var phrases = List<Phrase>()
  for i, word in words {
    if i == 0 or word.start - words[i - 1].end > 1 { phrases.push([]) }
    phrases[phrases.size - 1].push(word)
  }

  phrases
}

fn plain_words(line: Line, words: [Word]) -> List<Text> {
  var wording = List<Text>()
  for word in words {
    if word.texture != :letters { continue }
    letters = unicode.upper(printout.text_of(line.chars[word.start..word.end].filter(is_letter)))
    if not letters.is_empty() and not is_calendar_word(letters) { wording.push(letters) }
  }

  wording
}

fn symbol_for(line: Line, word: Word) -> Text {
  if word.texture == :rule { "{line.at(word.start)}" } else { word.texture.name }
}

pub fn Shape.has_digits(self) -> Bool {
  @phrases.any(phrase => phrase.any(word => word.texture is :number | :code))
}

pub fn Shape.has_figure_apart(self) -> Bool {
  @phrases.any(phrase => phrase[0].start > @indent and phrase.any(word => word.texture == :number))
}

// Unlike the 40 of "BOLT M10 X 40", such a figure has a phrase to itself.
pub fn Shape.has_lone_figure(self) -> Bool {
  @phrases.any(phrase => phrase is [word] and word.start > @indent and word.texture == :number)
}

pub fn Shape.begins_with_code(self) -> Bool {
  @phrases.first() is some(phrase) and phrase[0].texture is :number | :code
}

// Whether it has a word such as TOTAL, and a figure that stands apart or comes last.
pub fn Shape.says_total(self) -> Bool {
  if not @wording.any(word => total_words.has(word)) { return false }

  @phrases.last()?.last()?.texture == :number
    or @phrases.any(phrase => phrase[0].start > @indent and phrase[0].texture == :number)
}

// The percentage of this line's phrases that line up with something in the other.
pub fn Shape.alignment_with(self, other: Shape) -> Int {
  if @phrases.is_empty() { 0 } else { @phrases.sum(phrase => other.fit_of(phrase)) / @phrases.size }
}

// Whether this line starts under one of the other's phrases, be that its first or a later one.
pub fn Shape.starts_under_any_phrase_of(self, other: Shape) -> Bool {
  own = @phrases.first() else return false
  other.phrases.any(phrase => line_up(phrase[0], own[0]))
}

// Whether the two lines' first words start or end together, since a code may be flush right.
pub fn Shape.has_first_word_flush_with(self, other: Shape) -> Bool {
  own = @phrases.first() else return false
  theirs = other.phrases.first() else return false
  own[0].start == theirs[0].start or own[0].end == theirs[0].end
}

// How like the other's this line's first word is, if both that and the text after it line up, as
// two items' codes and descriptions do. Otherwise it's 0.
pub fn Shape.code_and_description_fit(self, other: Shape) -> Int {
  (own, theirs) = (@openers(), other.openers())
  if own.size < 2 or theirs.is_empty() or not line_up(own[0], theirs[0]) { return 0 }
  if not theirs[1..].any(word => line_up(own[1], word)) { return 0 }

  likeness(own[0].texture, theirs[0].texture)
}

// The first word of each phrase, and the word after a leading code, which may fill its column.
fn Shape.openers(self) -> List<Word> {
  var words = @phrases.map(phrase => phrase[0])
  if @begins_with_code() and @phrases[0].size > 1 { words.insert(1, @phrases[0][1]) }

  words
}

fn line_up(a: Word, b: Word) -> Bool { a.start == b.start or end_together(a, b) }

fn end_together(a: Word, b: Word) -> Bool {
  a.texture == :number and b.texture == :number and a.digits_end == b.digits_end
}

// Text lines up on the left and numbers on the right. Any word will do, and not just a phrase's
// first, since a long description can run up against the next phrase.
fn Shape.fit_of(self, phrase: [Word]) -> Int {
  var best = 0
  for own in @phrases {
    for word in own {
      if word.start == phrase[0].start {
        best = max(best, likeness(word.texture, phrase[0].texture))
      }

      if phrase.any(other => end_together(word, other)) { return 100 }
    }
  }

  best
}

fn likeness(a: Texture, b: Texture) -> Int {
  if a == b { 100 } else if a == :rule or b == :rule { 0 } else { 70 }
}

// The percentage of the two lines' words that both of them have.
pub fn Shape.shared_wording(self, other: Shape) -> Int {
  shared = @wording.count(word => other.wording.has(word))
    + other.wording.count(word => @wording.has(word))
  if shared == 0 { 0 } else { 100 * shared / (@wording.size + other.wording.size) }
}
