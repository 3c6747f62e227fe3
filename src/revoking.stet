// Writes that take access away.
