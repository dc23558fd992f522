import widgets/toasts
import widgets/tooltips
import ./dare_card { DareCard }
import ./dock { Dock }
import ./help
import ./speaker
import ./stage { Stage }

view Page() {
  <main
    class="dark"
    on.pointerdown={if not event.touch { speaker.wake() }}
    on.pointerup={speaker.wake()}
    on.keydown={
      if event.key == " " { speaker.wake() }
      help.run_shortcut(event)
    }
  >
    <div class="stage">
      <h1>"The Loose Paving Stones"</h1>
      <Stage/>
      <DareCard/>
    </div>
    <Dock/>
    <toasts.ToastList/>
    <tooltips.Tooltips/>
  </main>
}
