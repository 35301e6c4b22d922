// Which characters are currency marks. That depends on whether one is dropped or only looked past.
import unicode

// Reading an amount drops its mark, so only these few are read. A figure with another, such as ¥4,
// stays as it's printed and is a problem in a column of numbers. An edge that parts one of these
// from its digits cuts a number, since it's part of what's read.
const readable = ['$', '£', '€']
const readable_prefixes = readable.map(mark => "{mark}")

pub fn is_readable(c: Char) -> Bool { readable.has(c) }

// The text without the spaces around it, and without any readable marks that it begins with.
pub fn stripped(text: Str) -> Str {
  var rest = text.trim()
  for prefix in readable_prefixes { rest = rest.trim_prefix(prefix) }

  rest.trim()
}

// Looking for stray signs and stray text drops nothing, and no country's mark is either of those.
// So those searches look past any mark in Unicode, or a ¥ would hide the minus beside it.
pub fn is_any_mark(c: Char) -> Bool { unicode.category(c) == :currency_symbol }
