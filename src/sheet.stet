// What a patch sheet is made of.

// Names go in paths. They have no capitals, so that two can't differ only in case.
pub type Name = Text
  where is_name(it), "must be 1 to 64 lower-case letters, digits, hyphens or underscores"

fn is_name(text: Str) -> Bool {
  1 <= text.size <= 64 and text.bytes.all(byte => byte is 'a'..='z' | '0'..='9' | '-' | '_')
}

pub type Watts = Int where 0 <= it <= 1_000_000

pub data Circuit { limit_watts: Watts }
