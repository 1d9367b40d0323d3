import ./playbill { Masthead }
import ./stage { Stage }

view Page() {
  <main class="theater light">
    <Masthead/>
    <Stage/>
  </main>
}
