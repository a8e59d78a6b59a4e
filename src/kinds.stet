// What a file is, going by its extension.
import ./address
import ./server_code { Language }

pub type Kind =
  | html
  | xhtml
  | svg
  | stylesheet
  | script
  | data
  | server_code(Language, ServerRole)  // the host runs it, so its addresses needn't be literal
  | opaque                             // it isn't read

pub type ServerRole =
  | page      // a server page, whose address lives on as an HTML page's does
  | endpoint  // visitors open it too, but it's retired like an asset and is never a redirect
  | fragment  // it's only ever included in another

pub fn of(file: Str) -> Kind { for_extension(address.extension(file)) }

table for_extension(extension: Str) -> Kind {
  "html" or "htm"                             => :html
  "xhtml"                                     => :xhtml
  "php"                                       => :server_code(:php, :page)
  "phtml"                                     => :server_code(:php, :endpoint)
  "inc"                                       => :server_code(:php, :fragment)
  "shtml"                                     => :server_code(:ssi, :page)
  "shtm"                                      => :server_code(:ssi, :endpoint)
  "asp" or "aspx" or "jsp"                    => :server_code(:asp_or_jsp, :endpoint)
  "cfm"                                       => :server_code(:coldfusion, :endpoint)
  "svg"                                       => :svg
  "css"                                       => :stylesheet
  "js" or "mjs" or "cjs"                      => :script
  "json" or "webmanifest" or "gltf"           => :data
  "xml" or "xsl" or "xslt" or "rss" or "atom" => :data
  "m3u8" or "vtt"                             => :data
  else                                        => :opaque
}

pub fn is_page(file: Str) -> Bool { of(file) is :html | :xhtml | :server_code(_, :page) }

pub fn is_server_page(file: Str) -> Bool { of(file) is :server_code(_, :page) }

// Whether a browser shows this file at its own address, and so resolves names from there.
pub fn is_visited(file: Str) -> Bool {
  of(file) is :html | :xhtml | :server_code(_, :page | :endpoint)
}
