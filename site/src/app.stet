import widgets/tooltips
import ./advice
import ./desk/board { Board }
import ./desk/hint_note { HintNote }
import ./desk/postcard { Postcard }
import ./desk/rules_note { RulesNote }
import ./desk/slips { Slips }
import ./desk/status { Status }
import ./desk/toolbar { Toolbar }
import ./job
import ./scene/landscape { Textures }

view Page() {
  <div class="page light">
    <Textures/>
    <header><h1>"A Wall by Mail"</h1></header>
    <main>
      <section class="site">
        <Caption/>
        <Board/>
        <Status/>
        <Toolbar/>
      </section>
      <aside>
        if job.is_finished { <Postcard/> }
        <Slips/>
        if advice.shown is some(hint) {
          <HintNote hint={hint}/>
        } else if not job.is_finished {
          <RulesNote/>
        }
      </aside>
    </main>
    <tooltips.Tooltips/>
  </div>
}

view Caption() {
  items = job.tallies.flatten()

  <div class="caption">
    <h2>{job.house.name}</h2>
    <p class="count">"{items.count(item => item.is_laid)} of {items.size} bricks laid"</p>
  </div>
}
