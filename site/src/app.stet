// A poster maker, in which the letters ride a steelband's racks up a hill.
import widgets/toasts
import ./gesture
import ./views/heading { Heading }
import ./views/keepsakes { Keepsakes }
import ./views/route { Hills, Obstacles }
import ./views/running_order { RunningOrder }
import ./views/slate { Slate }
import ./views/transport { Transport }
import ./views/words { Words }

view Page() {
  <main class="dark" on.keydown.escape={gesture.cancel()}>
    <Heading/>
    <section class="stage" aria-label="The poster">
      <Slate/>
      <Transport/>
      <RunningOrder/>
    </section>
    <div class="controls">
      <Words/>
      <Hills/>
      <Obstacles/>
      <Keepsakes/>
    </div>
    <toasts.ToastList/>
  </main>
}
