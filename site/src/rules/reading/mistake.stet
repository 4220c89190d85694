// What's wrong with a line, in words for the artist.
pub data Mistake { message: Text }

pub fn not_one_of(word: Str, kind: Str, names: [Str]) -> Mistake {
  Mistake { message: "“{word}” isn't a {kind}. Use one of: {names.join(", ")}." }
}
