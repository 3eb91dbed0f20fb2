// The page: a stage with the parasol on it, and the controls beside that.
import ./captions
import ./lines_panel { LinesPanel }
import ./studio
import ./top_view { TopView }

view Page() {
  <div class="studio">
    <header class="masthead">
      <h1>"The Never-Repeating Parasol"</h1>
      <p>"Slide the lines, and every crossing grows a diamond."</p>
    </header>
    <main class="stage dark">
      <TopView/>
      <p class="caption">{captions.summary(studio.lines, studio.canopy)}</p>
      <div class="notice" role="status">
        if captions.nudge(studio.canopy.settled.nudges) is some(text) { <p>{text}</p> }
      </div>
    </main>
    <aside class="controls" aria-label="Controls"><div class="panel"><LinesPanel/></div></aside>
  </div>
}
