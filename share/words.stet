// Phrases that the server's messages and the page both use.

pub fn cubes(count: Int) -> Text { count.with_noun("cube", "cubes") }

pub fn days(count: Int) -> Text { count.with_noun("day", "days") }
