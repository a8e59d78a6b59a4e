// The host's name for one version of a file. A weak one would never match, and * would match any.
pub type ETag = Text
  where it.size >= 2 and it.starts_with("\"") and it.ends_with("\""),
    "must be a strong ETag, in quotes"
