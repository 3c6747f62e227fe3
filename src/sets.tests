// A helper for the tests that need no server.

// The words in this text.
pub fn set_of(words: Str) -> Set<Text> { Set.of(words.words().map(word => "{word}")) }
