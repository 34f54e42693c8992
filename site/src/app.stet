import ./art/animals { Customer, Outlines, Youngster }
import ./rules/cast { Fish, Wrasse }

view Page() {
  <main>
    <Outlines/>
    <h1>"The Reef Wash"</h1>
    for fish in Fish.all {
      <svg viewBox="-100 -70 200 140" width="300" role="img" aria-label={fish.title}>
        <Customer fish={fish} parasites={fish.itch} health={50} mood={:calm}/>
      </svg>
    }
    for who in Wrasse.all {
      <svg viewBox="-100 -70 200 140" width="300" role="img" aria-label={who.title}>
        <Youngster who={who} mood={:happy}/>
      </svg>
    }
  </main>
}
