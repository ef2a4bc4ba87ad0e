import ./picture/frame { frame_at }
import ./rules/design { first_design }
import ./rules/show { Show }
import ./views/poster { Poster }

view Page() {
  <main>
    <svg
      class="slate"
      viewBox="0 0 1600 1000"
      role="img"
      aria-label="The poster"
      stroke-linecap="round"
      stroke-linejoin="round"
    >
      <Poster frame={frame_at(Show(first_design()), 0.0)}/>
    </svg>
  </main>
}
