import ./playbill { Masthead, Playbill }
import ./stage { Stage }

view Page() {
  <main class="theater light">
    <Masthead/>
    <Stage/>
    <Playbill/>
  </main>
}
