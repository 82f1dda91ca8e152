// The Price at Each Pylon: an island's power market, on a map that you can rewire.
import ./page/map { IslandMap }

view Page() {
  <main class="dark">
    <IslandMap/>
  </main>
}
