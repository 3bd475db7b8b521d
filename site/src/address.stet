// Writes the size of the flock into the page's address.
import url

// The rest of the address stays letter for letter. router.with_current_query would drop the
// fragment, and reorder and respell the other parameters.
pub fn with_birds(address: Str, bird_count: Int) -> Text {
  (before_fragment, fragment) = address.cut('#')
  (path, query) = before_fragment.cut('?')
  choice = "birds={bird_count}"

  var parts = List<Text>()
  if query is some(text) and not text.is_empty() {
    for part in text.split('&') {
      parts.push(if url.find_param(part, "birds") is none { "{part}" } else { choice })
    }
  }

  if not parts.has(choice) { parts.push(choice) }
  ending = if fragment is some(text) { "#{text}" } else { "" }
  "{path}?{parts.join("&")}{ending}"
}
