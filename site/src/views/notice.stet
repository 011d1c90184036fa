// Says what was just paired. It has room of its own, where a toast would cover her next button.

var message = ""

pub action show(text: Text) {
  restart if running

  @message = text
  await sleep(3s)
  @message = ""
}

pub view Notice() {
  <p class="notice" role="status">{@message}</p>
}
