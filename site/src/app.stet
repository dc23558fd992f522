import ./dare_card { DareCard }
import ./dock { Dock }
import ./stage { Stage }

view Page() {
  <main class="dark">
    <div class="stage">
      <h1>"The Loose Paving Stones"</h1>
      <Stage/>
      <DareCard/>
    </div>
    <Dock/>
  </main>
}
