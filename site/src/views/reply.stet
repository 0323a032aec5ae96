import icons { Icon }
import storage
import widgets/toasts
import ../copying { Copier }
import ../desk
import ../listing { Price }
import ../replies { Tone }
import ../report { Report }
import ./counter_form { CounterForm }

live tone = storage.slot("tone", Tone.friendly)

pub view Reply(report: Report, listed: Price) {
  live message = report.reply(@tone.value)

  <section class="panel">
    <header class="row">
      <h2>"Your reply"</h2>
      <div class="segmented end" role="group" aria-label="Tone">
        for choice in Tone.all {
          <button aria-pressed={choice == @tone.value} on.click={@tone.set(choice)}>
            {choice.label}
          </button>
        }
      </div>
    </header>
    // It's a field so that the keyboard can select it too.
    <textarea class="message" aria-label="Message" readonly rows="4" value={@message}></textarea>
    <div class="row">
      <button class="primary" on.click={copy_reply(@message)}>
        <Icon name={icons.clipboard_copy}/>"Copy reply"
      </button>
    </div>
    <CounterForm key={desk.item.standing()} report={report} listed={listed}/>
  </section>
}

action copy_reply(message: Text) {
  restart if running

  // She's told that it was copied only if it was, and that it wasn't only if it wasn't.
  claim before Copier.write(text) { text == message }
  claim before toasts.show(_, kind, _) { (kind is :success) == (Copier.write returned :copied) }

  if (await Copier.write(message)) is :copied {
    toasts.show("Copied. Paste it to your buyer.", kind: :success)
  } else {
    toasts.show(
      "This browser wouldn't copy it. Select the reply, and copy it yourself.",
      kind: :error,
    )
  }
}
