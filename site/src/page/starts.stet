// The maps to start again from. Choosing one can be undone, so it needs no warning.
import ../land/maps { Start }
import ./session

pub view Starts() {
  <section>
    <h2>"Start again with"</h2>
    <div class="row" style.gap="0.4rem">
      for start in Start.all {
        <button
          class="small"
          on.click={session.change((edit country) => country = start.country())}
        >
          {start.label}
        </button>
      }
    </div>
  </section>
}
