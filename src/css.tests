fn listed(css: Str) -> Text { addresses(css).join("|") }

test listed {
  `a { background: url(a.png), URL( "b c.png" ), url( d.png ) }` => "a.png|b c.png|d.png"
  `@import "a.css"; @IMPORT /* why */ 'b.css' print;`  => "a.css|b.css"
  `@import url(a.css);`                                => "a.css"
  `@font-face { src: url('a.woff2') format("woff2") }` => "a.woff2"
  `a { b: image-set("a.avif" type("image/avif"), url(b.png) 2x) }` => "a.avif|b.png"
  `a { b: -webkit-image-set("a.png" 1x) }`             => "a.png"
  `/* url(a.png) */ a { content: "url(b.png)"; b: curl(c.png) }` => ""
  `a { content: "/*"; b: url(a.png) } /* url(b.png)`   => "a.png"
  `a { b: url(a\(1\).png), url("caf\e9 .png") }`       => "a(1).png|café.png"
  `.w-\'a { b: url(a.png) }`                           => "a.png"
  "a \{ content: 'open\n; b: url(a.png) }"             => "a.png"
  "a \{ b: url('caf\\e9\r\n.\\\u{c}png') }"            => "café.png"
}

test "CSS that's cut off or damaged is still read to its end" (position: u16, new_byte: u8?) {
  var css = copy `@import "a\26 b"; /* c */ a { b: url( d\) ), image-set('e' 1x) }`.bytes
  index = Int(position) % css.size
  if new_byte is some(byte) { css[index] = byte } else { css.truncate(index) }
  expect addresses(css).size <= 4
}
