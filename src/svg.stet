// Puts pieces of SVG together, without losing any.
part proofs/svg

import markup
import ./scale { Pixels }

// It takes the parts so that they're freed before the result is copied again.
pub fn joined(take parts: List<Html>) -> Html {
  claim includes([result], parts)

  "{parts}"
}

pub fn shifted(take parts: List<Html>, x: Pixels, y: Pixels) -> Html {
  claim includes([result], parts)

  body = joined(parts)
  "<g transform=\"translate({x} {y})\">\n{body}</g>\n"
}

// SVG's numbers for bold and for normal text.
pub fn weight(is_bold: Bool) -> Int {
  if is_bold { 700 } else { 400 }
}
