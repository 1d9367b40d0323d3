import ./outfit { Outfit }
import ./painting { Painting }

view Page() {
  <main class="row">
    for shown in Outfit.all {
      <section aria-label={shown.title} style.width="200px">
        for at in 0..12 {
          <Painting
            outfit={shown}
            face={if Int(shown) % 2 == 0 { :first } else { :second }}
            at={at}
          />
        }
      </section>
    }
  </main>
}
