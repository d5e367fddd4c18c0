// Splits a recording of dictionary words into takes, and trims the cleanest take of each word.

pub module
