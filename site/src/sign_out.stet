// Signing out ends every tab, and loses any marks that they have on offer.
import widgets/dialog
import ../../share/ids { random_id }
import ./mark_queue

const offer_key_prefix = "has-offers/"

// A tab keeps a key in storage while it has marks on offer, so that the others know.
task tell_other_tabs {
  run while mark_queue.has_offers

  own_key = "{offer_key_prefix}{random_id()}"
  on_exit(() => { _ = Storage.set(:local, own_key, none) })
  loop {
    _ = Storage.set(:local, own_key, "")
    await Window.wait_for(["pagehide"])
    _ = Storage.set(:local, own_key, none)
    await Window.wait_for(["pageshow"])
  }
}

fn any_tab_has_offers() -> Bool {
  mark_queue.has_offers or Storage.keys(:local).any(it => it.starts_with(offer_key_prefix))
}

pub fn sign_out() {
  if any_tab_has_offers() {
    detail = "Your unsaved marks will be lost. To keep them, cancel and press “Send again”."
    if not await dialog.confirm("Sign out?", detail, "Sign out", is_destructive: true) { return }

    // Otherwise Stet would wait for them, and say that they're being sent.
    mark_queue.drop_offers()
  }

  Server.sign_out("/")
}
