// Text that's laid out with spaces and line breaks, and what a reader makes of it: a list of words.

pub spec fn is_word(text: [u8]) -> Bool {
  text.size > 0 and every byte in text { not byte.is_space() }
}

// Nothing that's added after this text can run into its last word.
pub spec fn ends_in_space(text: [u8]) -> Bool { text.size == 0 or text[text.size - 1].is_space() }

pub type Page { pub readonly text: Text }
  claim ends_in_space(@text)

pub spec fn Page.words(self) -> [List<u8>] { @text.bytes.word_list() }

pub fn Page.new() -> Page {
  claim result.words() == []

  Page { text: "" }
}

// Adds the text, and ends the line.
pub fn Page.add_line(edit self, line: Str) {
  claim @words() == (old self).words() + line.bytes.word_list()

  @text.add(line)
  @text.push('\n')
}

// Adds a word with some spaces before it, and at least one after it.
pub fn Page.add_word(edit self, indent: Int, word: Str, gap: Int) {
  proved require is_word(word)
  claim @words() == (old self).words() + [word.bytes]

  @add_spaces(indent)
  @text.add(word)
  @text.push(' ')
  @add_spaces(gap - 1)
}

// Adds a word with some spaces before it, and ends the line.
pub fn Page.add_last_word(edit self, indent: Int, word: Str) {
  proved require is_word(word)
  claim @words() == (old self).words() + [word.bytes]

  @add_spaces(indent)
  @add_line(word)
}

fn Page.add_spaces(edit self, count: Int) {
  claim @words() == (old self).words()

  for _ in 0..count { @text.push(' ') }
}
