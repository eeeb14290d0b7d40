import ./puzzles/book { patterns }
import ./rules/game { Game }
import ./views/drawing { Paints }
import ./views/sheet { Sheet }

view Page() {
  <Paints/>
  <main class="flow dark">
    <h1>"Squares of Gold Leaf"</h1>
    <Sheet game={Game(patterns[0].puzzle)} given={2}/>
  </main>
}
