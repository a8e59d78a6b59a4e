// The kinds of file that a static site is usually made of.
import ./address

// Returns the media type for a file's name, or none if its extension isn't a usual one.
pub fn media_type(file: Str) -> Str? {
  from constants

  for_extension(address.extension(file))
}

table for_extension(extension: Str) -> Literal? {
  "html" or "htm"  => "text/html"
  "php" or "shtml" => "text/html"
  "xhtml"          => "application/xhtml+xml"
  "css"            => "text/css"
  "js" or "mjs"    => "text/javascript"
  "json" or "map"  => "application/json"
  "webmanifest"    => "application/manifest+json"
  "xml"            => "application/xml"
  "txt"            => "text/plain"
  "csv"            => "text/csv"
  "vtt"            => "text/vtt"
  "svg"            => "image/svg+xml"
  "png"            => "image/png"
  "jpg" or "jpeg"  => "image/jpeg"
  "gif"            => "image/gif"
  "webp"           => "image/webp"
  "avif"           => "image/avif"
  "ico"            => "image/x-icon"
  "woff"           => "font/woff"
  "woff2"          => "font/woff2"
  "ttf"            => "font/ttf"
  "otf"            => "font/otf"
  "mp3"            => "audio/mpeg"
  "mp4"            => "video/mp4"
  "webm"           => "video/webm"
  "pdf"            => "application/pdf"
  "wasm"           => "application/wasm"
  "zip"            => "application/zip"
  else             => none
}
