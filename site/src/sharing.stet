// Copies a link that holds the whole street, and opens the street in one that's followed.
import browser { window }
import icons { Icon }
import router
import widgets/toasts
import ./ledger
import ./opening
import ./rules/link

const prefix = "street="

pub view ShareButton() {
  <button disabled={ledger.street.favors.is_empty()} on.click={copy_link()}>
    <Icon name={icons.link}/>"Share"
  </button>
}

action copy_link() {
  skip if running

  address = "{window.origin}/#{prefix}{link.write(ledger.street)}"
  if await Clipboard.write(address) {
    toasts.show("Link copied. It holds the street as it is now.", kind: :success)
  } else {
    toasts.show("This browser wouldn’t copy the link.", kind: :error)
  }
}

task follow_link {
  restart on router.fragment()

  fragment = router.fragment()
  packed = fragment.strip_prefix(prefix) else return
  match link.read_street(packed) {
    none => toasts.show("That link is damaged, or was cut short.", kind: :error)
    some(shared) => if packed != link.write(ledger.street) {
      _ = await opening.open(shared, "Open the street in this link?")
    }
  }

  // A reload would otherwise offer to replace any later changes.
  router.replace("/")
}
