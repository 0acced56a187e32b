// Text that's laid out with spaces and line breaks, and what a reader makes of it: a list of words.

pub spec fn is_word(text: [u8]) -> Bool {
  text.size > 0 and every byte in text { not byte.is_space() }
}

// Nothing that's added after this text can run into its last word.
pub spec fn ends_in_space(text: [u8]) -> Bool { text.size == 0 or text[text.size - 1].is_space() }

pub type Page { pub readonly text: Text }
  claim ends_in_space(@text)

pub spec fn Page.words(self) -> [List<u8>] { @text.bytes.word_list() }

pub fn Page.new() -> Page {
  claim result.words() == []

  Page { text: "" }
}

// Adds the text, and ends the line.
pub fn Page.add_line(edit self, line: Str) {
  claim @words() == (old self).words() + line.bytes.word_list()

  proof words_join(@text, line.bytes + "\n")
  proof words_join(line, "\n")
  @text.add(line)
  @text.push('\n')
}

// Adds a word with some spaces before it, and at least one after it.
pub fn Page.add_word(edit self, indent: Int, word: Str, gap: Int) {
  proved require is_word(word)
  claim @words() == (old self).words() + [word.bytes]

  @add_spaces(indent)
  proof words_join(@text, word.bytes + " ")
  proof one_word(word, ' ')
  @text.add(word)
  @text.push(' ')
  @add_spaces(gap - 1)
}

// Adds a word with some spaces before it, and ends the line.
pub fn Page.add_last_word(edit self, indent: Int, word: Str) {
  proved require is_word(word)
  claim @words() == (old self).words() + [word.bytes]

  @add_spaces(indent)
  proof one_word(word, ' ')
  @add_line(word)
}

fn Page.add_spaces(edit self, count: Int) {
  claim @words() == (old self).words()

  for _ in 0..count {
    invariant ends_in_space(@text) and @text.bytes.word_list() == (old self).words()

    proof words_join(@text, " ")
    @text.push(' ')
  }
}

proof fn one_word(word: [u8], space: u8) {
  require is_word(word), space.is_space()
  claim word.word_list() == [word] and (word + [space]).word_list() == [word]

  prove word.word_start(0) == 0 and word.word_end(1) == word.size

  words_join(word, [space])
}

proof fn words_join(a: [u8], b: [u8]) {
  require ends_in_space(a) or b.size == 0 or b[0].is_space()
  decreases a.size
  claim (a + b).word_list() == a.word_list() + b.word_list()

  start = a.word_start(0)
  if start == a.size {
    prove (a + b).word_start(0) == a.size + b.word_start(0)
    if b.word_start(0) < b.size {
      end = b.word_end(b.word_start(0) + 1)
      prove (a + b).word_end(a.size + b.word_start(0) + 1) == a.size + end
      prove (a + b)[a.size + end..] == b[end..]
    }
  } else {
    end = a.word_end(start + 1)
    prove (a + b).word_start(0) == start
    prove (a + b).word_end(start + 1) == end
    prove (a + b)[end..] == a[end..] + b
    words_join(a[end..], b)
  }
}
