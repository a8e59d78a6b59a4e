// The files that a run leaves alone.
import glob

// It's matched against a file's whole path. Only * is special, and stands for any run of
// characters.
pub type Pattern = Text
  where not it.is_empty() and not it.starts_with("/") and not it.ends_with("/"),
    "can't be empty, or begin or end with a slash"

pub type Skips { wildcards: List<Text> = [] }

pub fn Skips.new(patterns: [Pattern] = []) -> Skips {
  // These two are special to glob.
  Skips { wildcards: patterns.map(pattern => pattern.replace(`\`, `\\`).replace("?", `\?`)) }
}

pub fn Skips.covers(self, path: Str) -> Bool {
  @wildcards.any(wildcard => glob.matches_wildcard(wildcard, path))
}
