// Why a number that's rewritten with another format's marks says the same.

part of numbers

proof fn code_points_decide_the_chars(text: Str, chars: [Char]) {
  require utf8_chars(text) == chars.map(c => Int(u32(c)))
  claim chars_of(text) == chars

  prove text.char_list() == chars_of(text)
  prove text.char_list().map(c => Int(u32(c))) == utf8_chars(text)
}
