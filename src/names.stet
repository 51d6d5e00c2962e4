// The name of a pack, a realm or a member whom a lead adds. It has one spelling, and is safe in a
// URL or a header.
pub type Name = Text
  where is_name(it), "must be 1 to 64 lower-case letters, digits, hyphens or underscores"

fn is_name(text: Str) -> Bool {
  1 <= text.size <= 64 and text.bytes.all(c => c is 'a'..='z' | '0'..='9' | '-' | '_')
}

expect is_name("winter-fair_2") and is_name("a".repeat(64))
expect ["", "Base", "a/b", "..", "a b"].all(text => not is_name(text))
expect not is_name("a".repeat(65))
