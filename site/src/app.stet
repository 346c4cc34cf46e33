import ./controls { Controls }
import ./stage { Island }

view Page() {
  <main class="game dark">
    <Island/>
    <Controls/>
  </main>
}
