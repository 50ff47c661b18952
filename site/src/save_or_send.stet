// The buttons of a post that hasn't been sent yet.

// Both buttons submit the form, and `is_sending` tells its handler which was pressed. The children
// are any further buttons.
pub view SaveOrSend(client: Str, edit is_sending: Bool, children: view()) {
  <div class="row">
    // Enter presses the first button, so that's the one that sends nothing to the client.
    <button on.click={@is_sending = false}>"Save draft"</button>
    <button class="primary" on.click={@is_sending = true}>"Send to {client}"</button>
    children()
  </div>
}
