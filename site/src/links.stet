// Keeps the visitor's address in the page's own, after the `#`, so that any picture can be linked
// to, and Back undoes a flight.
import browser
import router
import widgets/toasts
import ./rules/address { Address }
import ./rules/hanging { address_of }
import ./rules/notation
import ./rules/postcards { Postcard }

// It's none if what follows the `#` isn't an address. With nothing there, it's the entrance.
pub fn linked_address() -> Address? {
  fragment = router.fragment()
  if fragment.is_empty() { entrance() } else { notation.read_loosely(fragment) }
}

pub fn entrance() -> Address { address_of(Postcard.cat.picture()) }

pub fn note_stroll(address: Address) {
  if linked_address() != some(address) { router.replace("#{notation.write(address)}") }
}

pub fn note_flight(address: Address) {
  if linked_address() != some(address) { router.step("#{notation.write(address)}") }
}

pub action copy_link(address: Address) {
  skip if running

  (page, _) = router.url.cut('#')
  if await Clipboard.write("{window.origin}{page}#{notation.write(address)}") {
    toasts.show("The link is copied.", kind: :success)
  } else {
    toasts.show(
      "This browser wouldn't copy it, but the address bar has the same link.",
      kind: :error,
    )
  }
}
