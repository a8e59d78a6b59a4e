// Rewrites XHTML and SVG where an HTML tokenizer would misread them.
import html

// Returns the same markup with no CDATA sections, and with an end tag wherever HTML needs one.
pub fn as_html(xml: Str) -> Text {
  plain = without_cdata(xml)
  (start, some(tags)) = plain.cut('<') else return plain
  var rewritten = Text(start)
  for piece in tags.split('<') { rewritten.add(with_end_tag("<{piece}")) }
  rewritten
}

fn without_cdata(xml: Str) -> Text {
  (start, some(sections)) = xml.cut_text("<![CDATA[") else return xml
  var rewritten = Text(start)
  for section in sections.split_text("<![CDATA[") {
    if section.cut_text("]]>") is (text, some(rest)) {
      rewritten.add(text.replace("&", "&amp;").replace("<", "&lt;"))
      rewritten.add(rest)
    } else {
      rewritten.add(section)
    }
  }

  rewritten
}

// In HTML, these take in all that follows them, even when they're written as <script/>.
const enclosing: [Str] = [
  "iframe", "noembed", "noframes", "noscript", "script", "style", "template", "textarea", "title",
  "xmp",
]

// `markup` runs from one < to the next, so it has the whole of the tag that it starts with.
fn with_end_tag(take markup: Text) -> Text {
  if not enclosing.any(name => markup[1..].starts_with(name)) { return markup }
  var tokens = html.tokenizer(markup)
  some(:start(tag)) = tokens.next() else return markup
  if not tag.is_self_closing { return markup }
  "{markup[..tokens.position].trim_suffix("/>")}></{tag.name}>{markup[tokens.position..]}"
}
