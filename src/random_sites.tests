// Makes up releases from so few names that they often reuse and swap each other's addresses.
import random

pub const pages: [Str] = ["index.html", "a.xhtml", "b.html", "c/index.html", "c/d.html"]
pub const styles: [Str] = ["e.css", "c/f.css"]
pub const images: [Str] = ["g.png", "h.png", "c/i.png"]

pub data Release { files: Map<Text, Text> = Map(), moves: Map<Text, Text> = Map() }

pub fn Release.moves_file(self) -> Text { @moves.map((from, to) => "{from} -> {to}\n").join("") }

pub fn pick(edit rng: random.Rng, names: [Str]) -> Text { names[rng.below(names.size)] }

pub fn random_page(edit rng: random.Rng, used_styles: [Str], used_images: [Str]) -> Text {
  var page =
    "<p>{rng.below(1_000_000)}<link rel=stylesheet href=\"/{pick(edit rng, used_styles)}\">"
  if rng.below(2) == 0 { page += "<img src=\"/{pick(edit rng, used_images)}\">" }
  for _ in 0..rng.below(4) { page += "<a href=\"/{pick(edit rng, pages)}\">" }
  page
}

// Unless it's `sound`, it may lack an image, leave a page's fate unsaid or move one to nowhere.
pub fn random_release(edit rng: random.Rng, is_sound: Bool) -> Release {
  var release = Release {}
  own_images = images[rng.below(images.size)..]
  own_styles = styles[rng.below(styles.size)..]
  own_pages = pages.filter(page => page == "index.html" or rng.below(2) == 0)
  used_images = if is_sound or rng.below(3) > 0 { own_images } else { images }

  for image in own_images { release.files[image] = "picture {rng.below(2)}" }
  for style in own_styles {
    release.files[style] = "p \{ b: url(\"/{pick(edit rng, used_images)}\") }"
  }

  for index, page in pages {
    if own_pages.has(page) {
      release.files[page] = random_page(edit rng, own_styles, used_images)
      continue
    }

    match if is_sound { 0 } else { rng.below(5) } {
      0 | 1 => release.moves[page] = pick(edit rng, own_pages)
      2 => release.moves[page] = pick(edit rng, pages[..index])  // Moving only back makes no cycle.
      3 => release.moves[page] = "gone"
      else => {}
    }
  }

  release
}
