// The syntax that designs and recordings share: lines of words, "quoted labels" and # comments.
import scan

// Something wrong in an input file, with a message for its author.
pub data Mistake { file: Text, line: Int?, message: Text }

pub fn Mistake.describe(self) -> Text {
  if @line is some(line) { "{@file}:{line}: {@message}" } else { "{@file}: {@message}" }
}

pub type Token = word(Text) | label(Text)

// A line that has at least one token.
pub data Line { file: Text, number: Int, is_indented: Bool, tokens: List<Token> }

pub fn Line.mistake(self, message: Str) -> Mistake {
  Mistake { file: @file, line: @number, message }
}

// Files that were joined by `cat` may have one of these at the start of any line.
const byte_order_mark = "\u{feff}"

const blank = ascii_set(" \t")
const word_end = ascii_set(" \t\"#")
const label_special = ascii_set("\"\\")

pub fn for_each<E>(file: Str, text: Str, handle: fn(Line) fails E) {
  for index, source in text.lines() {
    var line = Line { file, number: index + 1, is_indented: false, tokens: [] }
    var scanner = scan.new(source)
    while scanner.eat(byte_order_mark) {}
    line.is_indented = not scanner.eat_while(blank).is_empty()
    while not scanner.is_at_end() and not scanner.eat("#") {
      token: Token = if scanner.eat("\"") {
        :label(read_label(edit scanner, line))
      } else {
        :word(scanner.eat_until_one_of(word_end))
      }

      line.tokens.push(token)
      scanner.skip_while(blank)
    }

    if not line.tokens.is_empty() { handle(line) }
  }
}

// Reads the rest of a label, after its opening quote.
fn read_label(edit scanner: scan.Scanner, line: Line) -> Text {
  var label = ""
  loop {
    label.add(scanner.eat_until_one_of(label_special))
    if scanner.eat("\"") { return label }
    if scanner.is_at_end() { fail line.mistake("a label has no closing quote") }
    if scanner.eat(`\"`) {
      label.push('"')
    } else if scanner.eat(`\\`) {
      label.push('\\')
    } else {
      fail line.mistake("a backslash in a label has to come before a quote or another backslash")
    }
  }
}

// Writes a label as it would be written in a file.
pub fn quote(label: Str) -> Text {
  escaped = label.replace(`\`, `\\`).replace(`"`, `\"`)
  "\"{escaped}\""
}
