// The kinds of text that callers may send.

const name_letters = ascii_set("abcdefghijklmnopqrstuvwxyz0123456789._-")

// A name has one spelling and is safe in a path, so two names are the same only if they're equal.
fn is_name(text: Str) -> Bool {
  text.size <= 64 and text.get(0) is some('a'..='z') and text.bytes.all(b => name_letters.has(b))
}

pub type Name = Text
  where is_name(it), "must be 1 to 64 of a-z, 0-9, '.', '_' and '-', and start with a letter"

// In a path or a key, this stands for every publisher or every department. It isn't a valid name.
pub const wildcard = "*"

// Control characters, and those that embed, override or isolate a direction of writing.
fn can_disguise(c: Char) -> Bool {
  Int(c) is 0x00..=0x1F | 0x7F..=0x9F | 0x202A..=0x202E | 0x2066..=0x2069
}

pub fn is_legible(text: Str) -> Bool {
  text.bytes.any(b => b != ' ') and not text.chars.any(c => can_disguise(c))
}

// A name for people to read.
pub type Title = Text
  where 1 <= it.size <= 200,
    is_legible(it), "can't be only spaces, or have a control character or a change of direction"

expect is_name("calendar.read_2-b") and is_name("a".repeat(64))
expect not is_name(each("", "*", "..", "Legal", "a b", "a/b", "é", "a".repeat(65)))
