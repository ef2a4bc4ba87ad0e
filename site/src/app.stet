import widgets/toasts
import ./gesture
import ./views/keepsakes { Keepsakes }
import ./views/route { Hills, Obstacles }
import ./views/slate { Slate }
import ./views/transport { RunningOrder, Transport }
import ./views/words { Words }

view Page() {
  <main class="dark" on.keydown.escape={gesture.cancel()}>
    <header>
      <h1>"Uphill with the Band"</h1>
      <p>"Your words ride a steelband up a hill. They'll be spelled right by the top."</p>
    </header>
    <section class="stage" aria-label="The poster">
      <Slate/>
      <Transport/>
      <RunningOrder/>
    </section>
    <div class="controls">
      <Words/>
      <Hills/>
      <Obstacles/>
      <Keepsakes/>
    </div>
    <toasts.ToastList/>
  </main>
}
