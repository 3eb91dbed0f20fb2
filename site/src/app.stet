// The page: a stage with the parasol on it, and the controls beside that.
import ./top_view { TopView }

view Page() {
  <div class="studio">
    <header class="masthead">
      <h1>"The Never-Repeating Parasol"</h1>
      <p>"Slide the lines, and every crossing grows a diamond."</p>
    </header>
    <main class="stage dark"><TopView/></main>
  </div>
}
