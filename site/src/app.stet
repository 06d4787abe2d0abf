import ./state/desk
import ./views/score { Score }

view Page() {
  <div class="app">
    <header><h1>{desk.sheet.heading()}</h1></header>
    <main><Score/></main>
  </div>
}
