// A script's lines may end at LF, CR LF or a bare CR, but the scanner only ends one at LF.
//
// So a script is normalized before it's parsed, and its definitions are stored that way. Earlier
// versions stored them as they were written, and a bare CR didn't end a comment then. To keep their
// meaning, stored definitions are parsed as they are, and respelled when they go into a script.

pub fn normalize(script: Str) -> Text { script.replace("\r\n", "\n").replace("\r", "\n") }

// Returns a stored definition, spelled so that it means the same once it's normalized.
pub fn respell(definition: Str) -> Text { definition.split('\n').map(respell_line).join("\n") }

// Puts a space for each CR that would cut a comment short.
fn respell_line(line: Str) -> Text {
  // This `#` may be in quoted text, and so come before any comment. That's safe, since the parser
  // refuses a CR in quoted text, and between two tokens a space means the same as a CR.
  start = line.find_or_end('#')

  // A last CR is left as it was written. An LF follows it, since a definition ends with `;` or `}`,
  // and together they end the comment just where the LF did.
  end = start + line[start..].trim_suffix("\r").size
  "{line[..start]}{line[start..end].replace("\r", " ")}{line[end..]}"
}
