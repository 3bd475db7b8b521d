// What the page reads from its address, and what it writes there.
import browser
import router
import shading { saturate }
import url
import ./flock { BirdCount, full_size }

// An address such as /?birds=20000 asks for the size that the page opens with.
pub fn opening_bird_count() -> BirdCount {
  flock.size_nearest_to(router.query("birds")?.to_int() else full_size)
}

// An address such as /?dusk=0.6 opens the page later in the evening.
pub fn opening_dusk() -> F32 { saturate(F32(router.query("dusk")?.to_float() else 0.0)) }

// The router takes only an Href, which can't hold every address that a page can open with.
pub fn write_bird_count(bird_count: BirdCount) {
  chosen_address = with_birds(window.location.href, bird_count)
  window.history.replace_state(window.history.state, "", chosen_address)
}

// The rest of the address stays letter for letter. router.with_current_query would drop the
// fragment, and reorder and respell the other parameters.
fn with_birds(address: Str, bird_count: Int) -> Text {
  (before_fragment, fragment) = address.cut('#')
  (path, query) = before_fragment.cut('?')
  choice = "birds={bird_count}"

  var parts = List<Text>()
  if query is some(text) and not text.is_empty() {
    for part in text.split('&') {
      parts.push(if url.find_param(part, "birds") is none { "{part}" } else { choice })
    }
  }

  if not parts.has(choice) { parts.push(choice) }
  ending = if fragment is some(text) { "#{text}" } else { "" }
  "{path}?{parts.join("&")}{ending}"
}
