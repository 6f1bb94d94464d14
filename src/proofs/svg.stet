// What it means for pieces of SVG to have some text, and why putting them together keeps that.
part of svg

pub spec fn has_text(part: Html, text: [u8]) -> Bool { part.text().bytes.contains(text) }

pub spec fn has(parts: [Html], text: [u8]) -> Bool {
  opaque
  any part in parts { has_text(part, text) }
}

// Whether each of `parts` is in one of `wholes`.
pub spec fn includes(wholes: [Html], parts: [Html]) -> Bool {
  every part in parts { has(wholes, part.text().bytes) }
}

pub proof fn still_has(parts: [Html], wholes: [Html], text: [u8]) {
  about includes(wholes, parts), has(parts, text)

  require includes(wholes, parts), has(parts, text)

  claim has(wholes, text)
}

pub proof fn listing_includes(wholes: [Html], parts: [Html]) {
  require every part in parts { wholes.has(part) }
  claim includes(wholes, parts)
}

pub proof fn wrapping_includes(whole: Html, body: Html, parts: [Html]) {
  require whole.text().contains(body.text()), includes([body], parts)
  claim includes([whole], parts)
}
