// A script's own words could otherwise move the cursor, and so rewrite a verdict.
import printf

// Tabs are kept, since a suggested line may have them.
pub fn line(text: Str) -> Text {
  text.split('\t').map(part => printf.replace_control_chars(part)).join("\t")
}

expect line("\tn = 1\t# \u{1b}[1K\r") == "\tn = 1\t# \u{fffd}[1K\u{fffd}"
